pl,kl,ld,au,gl ############/#=aIaTaN==pHpBpp#/#==aaWaaMpAppp#/###aaA##==pp#/#k@kNkUkSkkggpp#/#=kTkkk#gAgSg=#/###kA#k#gTgg=#/#lNllll#gggg#/#=lSllSl#gRgRg=#/#==lOlAllHgEg==#/#######!####
pr,ku,lr,au,gr ###########/####aEaGaa==#/####aRaUa==l#/####=aJ==ll#/#ggAgL=a=llDl@#/#ggg=llllOlD#/#=ggTlWlAlRlTlSlO#/##gO######l#/!kkkBkTkppppU#/#kkkkU#ppEpUpR#/###########
pu,ku,lr,al,gr ############/#aTaaa#kSkLkIkAkS#/#aMa@aWaakEkAkKkWk!/#a####kBkAkkN=#/#lllMlL#kUkkk=#/#lllllkkkppC#/#lY####k==pp#/#ggggH#==ppp#/#ggggYgApMppp=#/############
pu,kl,ld,ad,gu ###########/#aaa#kHk#ll#/#aaa#kIk#ll#/#=aJaaIkVkEkSlLl#/#=aYaOaTk@kP#lSlL#/#gTgH=#kN###lE#/#ggW=#ppApRpGpE!/#gggE#ppIpp=#/#ggggEppp==#/###########
pu,kr,lr,ar,gl ############/#aaaSaE==#####/#aaaaP=lE#####/#aa=llRlI#kkkO#/#aH==llllkkkI#/#a=llTlAlV#kkRkL#/#g##lR#lE###kL#/!gRgAgLggppYpKpApY#/#gTggg#pppCpp@#/############
pd,ku,ld,au,gu ###########/#aaaKaIaN#lll#/#=aaYaYaalll!/####a##lHllN#/#pppppllSlE=#/#ppppS=##lP##/#pppkTkEkOgHgMg#/#p=kkTkT#gEg@g#/#==kkTk#gWgLg#/#=kOkkkkgg=#/###########
pr,kr,ld,au,gu ############/####aTaaa####/####aOaa=####/####a#a=####/#ggNgNggllBlYlEl#/#ggg==lMlSl@lNl#/#g########lU#/#kkR==ppppGpApB!/#kkkkpUpDpUpTpGpH#/#kkkkC==ppApE=#/############
pu,kr,lu,ad,gu ###!#######/#aaRaaOaE#pOpGpU#/#=aEaRaPaUappSpN#/##aV####ppIpG#/#ggSggSgR#=pSpE#/#ggAggg#==p@#/####g##lA=p#/#kkkkkklMll#/#=kkkkO#lll#/#==kkNkA#lll#/###########
pr,kd,lu,al,gr #######!####/#=aAaaaaggggD#/#==aWaAaS#ggggK#/#kkKaaaaggAgN=#/#kkOkaa#gEgS==#/#kkIkB==##g###/#kEkBkLkkpppppU#/###k@##==ppp#/#lllSlIllM==pE=#/#llllllGll==#/############
pl,ku,ll,ar,gu ############/#kAkIkNkOkRkaaaEaK!/#kEkUkRkk=aaaaS#/#kkkD=g####aA#/#kkkgggW#ppp#/#k==gggA#pMpp#/#k=gGggggEpp=#/#lY#gI####p###/#l@lDlDlOlllll=#/#lClAllllll==#/############
pr,kl,lu,ad,gr ############/###aa#gggEgHgY#/#aaaaagggggY#/#aaaa#=gggTgA#/##aaJ##==gggW#/#pp@pWpApHlT==ggN#/#ppppR#lKlAlWggS#/###p##lllE=gS#/#kSkLkOkOklllPll!/#kAkkk#lllll#/############
pd,kd,ld,ar,gu ############/#lllOppaaaTaSaA#/#ll#pp==aaaL#/#llDlTppppaaOaT#/#lSlL#pYpCpp=aaO#/#lE##pA##p#k=#/!gHgOgPgEgkkEkkO=#/#ggg==kTk@kTkBk#/############
pr,ku,ld,al,gl ############/#ppM#kYkLkPa@aHaa#/#pppkLk#aIaKaSa#/#ppA#kFk#aPaaa#/#pppkAk#aaaa#/#=p#kk#aOaKa=#/##pT#k##aa###/#lllllTgIgCggg#/#=lllIlU==gAgg#/#==lUlTlTl==gg#/#####!######
pu,ku,lu,ar,gu ###########/###kAkDkSkaaa#/###k@kUkO#aaaC#/#gM=kDkEk#=aaU#/#gOggYkk#=aBaE#/#gPggSg=#pPpI=#/#gggggRppRp=#/###gg##pppP#/#lWlAlllAlppp!/#lllllA#ppp#/###########
pl,ku,ll,ar,gu ############/!pTpAppp==aaaL#/#pppppaaUaOaUaD#/#pNpOpCpA=#a####/#pp=gE#lElOlll#/#pNpgSg#lVllll#/#==gSggTlElAlll#/#=gRg@g###lI#l#/#gggggkEkkKkk#/#=ggg#kkkSk=#/############
pr,kr,ll,ad,gl ############/#aaaaaaaaaD=#/#aaDaOaMaaDaYaE==#/#aO#####aK####/!gEgNggkkOkSkYk@kP#/#=gRgg==kkkVkE#/##g#gT###kE###/#ppppppClYlll#/#pppppE#llll#/############
pl,kd,lu,au,gd ############/#ggg#aFaMaTaaH=#/#ggg#aBaaYaaE=#/#ggggaAaa=lRl@#/#gggI#aaalGllH#/#g###a==lAll#/#pCpRp#a=lAlSll#/#ppp#k###l##/#pApppkBkkWkkk#/#=pOp#kYkLkYkkk!/############
pd,kl,lu,al,gu ###########/#pppppTaaaa#/#ppCp==aaa=#/#pEpO==###aT##/#pHpMkAkKkEk@kkk#/#pS=kMkRkkkkk#/#lM##k####kR#/!lAlXlMllA==gEgU#/#lllllgggYgG#/#lll==gggg#/###########
pd,kl,ll,ad,gd ############/#aaaaaRkCkkll#/#aaaH=#kOk#ll#/#aaT==#kDk#ll#/#aL==ppBkGkkll#/#aA=pp#k###lD#/#pEpOpRp#ggOgFgg#/!pYpCpOpOpgKg@gEgL=#/############
pu,kd,lu,ad,gl ############/#aaaaa#gMgMgCg#/#aOaaOaDaaDgIgg=#/##a##aA#gDg==#/#kJkkNpEpMpMgglUlY#/#kIkB#pOp#g@=lHl#/#kGkAkpppSlllDl#/#=kI#p==lll=#/####!#######
pu,kr,ll,al,gu ############/#gGgIggKgIgNa@aHaa#/#ggggg#aCaaa#/##g##g#aA##aL#/#=kkkkE#pRpEpRp#/#==kkkE#pPpApp#/#lLlkkkkpEpDpp#/#lll=kkpTpSpp#/#lAll==#pTppp!/#lIllllppppp#/############
pr,ku,ll,ad,gd #########!##/####aa#gggg#/####aaagggKg#/#=aGaaEa#gEgEgAg#/###a#a#kV=gYgU#/#lTlOlEll#kI==gP#/#lBlMlIlllkLkJ==#/#l#####kkPkL=#/#ppppppkkCk=#/#pppppD#kk@==#/############
pd,kl,ld,ar,gu ######!#####/#ppaaaaaS####/#pp==aaaall#/#ppp==aaE#ll#/#pWpEpBpTpaaY#ll#/##pRpI##kT=#lTl#/#gSgAgUgCgEkkllAlW#/#gTggUgPgHkAk==lR#/#gggg#kBkk==#/#gggg#k@kkk=#/############
pr,kd,lr,ad,gd ############/#aaaa==kkTll#/#aaaa=kk#llS#/#aa=kkkkP#llW#/#a==kkSkkSkll#/#a####k###lV#/#pp@pFpEgOggggg#/#ppUpA#gAgDgDggEgT#/#pppO#gPgAgSggTgE#/#########!##
pr,kd,lr,au,gd ############/#ppS#==aaEaHaaG#/#pp#g=aaaOaaO#/#pppgggaaPaaS#/#ppS#gPggg=aaT#/#pp#g@gBggC==a#/#p##gK#gS###a#/#llllLlDkGkkkk#/#llll#kUkIkkk#/#=lllI#kBkOkMkEkG#/########!###
pl,kd,lu,au,gl ###########/#p@pOpp#aAaRaKaO#/#pEpApppaaaSaT#/#=pUpIp##aa##/#==pRp#gNggg#/#lElRpLpFpgggg#/!lYlClE=##g#g#/#llAlG=#kkkkW#/#lllllOkBkkP=#/###########
pl,kl,lr,ad,gr ############/#kCk#aaaa=###/#kAk#aaEa==###/#kNk@kaaDallllR#/#kEkka==llllE#/##k#a##lG##l#/#pRpDpEpIppggTgLgP!/#pMpUpGpp#ggggE#/#=pGppp#ggggA#/#==pTpEp#ggMgL=#/############
pl,kr,ll,al,gu ############/#aHaIaaa######/#aDaaaa######/#aaaaa#lAlll#/#aAaHaAa@aRaElll=#/#aL##aT##lMll=#/#ggYgApOpMpl=kk#/#ggO#pSp#==kk#/#ggG#pSp#=kkkL#/#gggPpOpDpkkkk#/##!#########
pd,ku,ll,al,gl ############/#aaagggggll#/#aHa#gLgSgYg#lOl#/#aUa#gOgAgggll#/#aDaOaCgggg#l=#/#a##gH##gH#lM##/!pppAp==kEkkAk#/#ppEpIpRkBk@kRkkRk#/#=pY==kkkkk=#/############
pr,kr,ld,au,gd ############/#kkE==aaGa@aGaAaG#/#kkk==aIaaOaAa#/#kkkkkOaDaaaa#/#k##kS##a##a#/#pppgggg==l#/#pppgYgg==ll#/#ppH#gUgMgEllll#/#ppE#gMgAlNlElSll#/#pp#==lHlDlMlAl#/########!###
pu,kr,ld,al,gr ############/#gggV#aAa@aOaT==#/#gOgNgE#aSaDaa=pS#/#gggXgEaHa=ppUpB#/##g###aO=ppRp#/#kkkkkIpNpTppp!/#kkkkT=ppppp#/#kkY=l##p##p#/#kI==lllllll#/#==llllllllP#/############
pl,kd,lu,ar,gu ############/#aaaaHa@aM#lLlOlY#/#aaaaaaOaWlLll!/#a#aT#aI##lAll#/#k=gAgLgTgCglll#/#k==ggg#l###/#kLk==gg#pRpEp#/#kLkkkSgggGppp#/#kTkAkRkT==#ppp#/############
pr,kd,ll,ad,gd ############/#ggAggZaOaOaaaaH#/#ggDggO==aaa=#/###g####aAa##/#pppppkPkkAkkG!/#pppppM==kLkTkN#/#p#####==kIkA#/#lPl@lWlWlElllkSkW#/#=lDlIlMllll==#/############
pu,ku,ld,al,gu ############/##gLgYg@gPaaaaa#/#ggOgCgG#aOaHaaa#/#ggWgAgO#aA#a###/#=ggLgV#lllll#/#==gg#llOlll#/#kS=gggllYlllT#/#kPkIkg####lElE#/#kNkkkpppRpApB=#/#kkkk#ppp==#/##!#########
pd,kl,lr,ar,gr ############/#ppp#aaaEaD==#/#ppLp#aaaS==lB#/#ppSpSpaaalllU#/#pK###a==llClM#/#kAkUk#a=l@lElA=#/!kOkk=gW#l#l##/#kkkgggEgOgMgWgE#/#===gggggEgLgM#/############
pu,ku,ll,al,gu ###########/###aSaDaAaFaa=#/#=a@aWaEaDaa==#/##aCaW###aA###/#gEgAgggSpEppTpP!/#ggPg==pAppSp#/##g####pp##/#lYlllkkkkkS#/#=lOlSl==kkk#/###########
pu,kd,ll,al,gr ############/###aWaTaa#pC###/#=aSaIaaaappIpO#/####aa##ppp#/#kkkkkkkTpp=#/#kHkk@kkk#p==#/#=kYkCkIkkC#p=gT#/##kU##k##gggN#/#lTlBlOlOlBllgggU!/#lElllll#ggUgB#/############
pl,kr,lr,au,gu ############/#aXaAaOaC#kkkkkO#/#=aaIaD#kkkkk#/#==aa#kkkkk#/#llaaaTkkkFkOkR#/#llI==##k#kW##/#l@lElR=#pp#gg#/#lllAlS#pTpTpgg#/#llPlFlA#pIpTpgg#/#lllllWpLp#g=#/######!#####
pl,ku,lr,au,gu ############/####=aaNaAaTaUaP#/####==aaaaBaO#/#########aaL#/#llSlBlBkUkHkk@kkO#/#llllK=kkkkk#/####lY#pR###k#/!pMpMpOppppgNgRg#/#pEpppp==gHgg#/#pHpMpp==gggg#/############
pu,ku,lu,ar,gu ############/#pS==aaaaD#lNlL#/#pOpP==aaa#lAlO#/#ppSppTaaaaGlElP#/#=pppU=aOaL#ll#/##p#pH#kT##l##/#g@gggWgkTkTkLkkB#/#gRggg#kkkkkO#/######!#####
pl,kl,lu,ad,gd ############/#aaaaa==#kCk#/#=aaa==lO#kOkG#/#=aaKaAlElLl#kRk#/#gg==l@lLllDkk#/#gg==lElLllMkk#/#ggg=l#l#kF##/!gggggNppppp#/#gOggWggI==ppp#/#gTgSgOgRgBg==pAp#/############
pl,kr,ll,ar,gr ############/#==aaaOaO#gggI#/#llaaaaY#ggg#/#lHll=aaaggBgT#/#lEll==aaggAgI#/#lAlll==#ggGgM#/#lPlTllllggOgMgE#/#l###lY####g#/#pFpLppp==kkk#/#p@pRpLppkkkkEkT!/############
pl,kr,lu,ar,gr ############/#aaaaTaRlAlllM##/#aaaaI#llllA##/#a##aU#l##l##/#kk@pDpSppppggA#/#kk==pEpGp#gg#/#kkHkC==pHpG#ggP#/#=kkkPkMpEpW#ggE#/#==kkk==#ggW#/#########!##
pu,kd,lr,ar,gu ############/#aaaaalllRlXlB#/#aaaaL#=lllAlD!/####aA#kk=llA#/#p@pOpLpDpkkkll#/#ppHpApY#kOkAk==#/#pppp#kGkUkMk=#/#pppp####k##/#=ppppNgEggCggH#/#==pp#gNgggg#/############
pd,kl,lr,au,gl ############/####kkk#aGaYaM#/####kAkTk#aOaSa#/####kBkkaIaOaa#/#pppk==##a##/#pp#k=llHgEgMg#/#ppT#lGlUlR#gAgg#/#=p@pAllMlBlLgEgYg#/#==#llWlD#ggg#/########!###
pr,kl,ld,al,gl ###########/#gLg#==aTa@aa#/#gg#l==aHaOa#/#gTg#llIlEaaa#/#gAggllRlElaa#/#gHg#llTlOlN=aS#/#g##l##lL#p#/!kEkRkkkppOpOpP#/#kPkk==pPpTpUpP#/###########
pu,ku,lu,ar,gd ############/#=aaaaaLgRgggA#/#==aaa#gRgGg=#/#####aE##gA###/#pSpLpOpEpM#lUlLlFl@#/#=ppppLpHlPllN=#/#####p#lT#l##/#kkKkEkEkkYkkTkk!/#=kMkkkkkkk=#/############
pu,ku,ll,ad,gd ############/##kSkkCkOkP#aaa#/##kkkkkMkaaa#/##lP=kkk#aaNaT#/#ll==kk#aU###/#lKl#=kkkpPpIpP#/#lNlE#gg=#ppOpR#/#lAl@lggO=#pppO#/#lDl#gNgAg#ppp#/#=lPlgDgRggpp=#/########!###
pl,kl,ld,al,gr ############/#aSaKaIappp#ll#/#a@aCaOaFppppll#/#aLaa#pUpp#ll#/#aWa=#pRpppllY#/#aIa=#ppp#llS#/#=gg#p###l##/#=ggIgGkUkUkTkkk!/#=gg#kTkSkAkCkNk#/#==g#kTkEkNkkk#/############
pr,kl,ll,ad,gr ############/#aaaaaE=#####/#aaaa==#kRkDk#/#aaaapOpN#kUk@k#/#aaE=pApGpEpLkKk=#/#a==ppp##k##/#a=ppppWpUlHlTl#/#gA#p#p##lIll#/#ggggDgAgS#lSlRl#/#=gggggHgPlAl=#/#########!##
pr,kl,ld,au,gl ###########/#gBg==aOaaaaD#/#gOgggaaaaaA#/#gXggg=aaaaP#/##gGgR##l##a#/#llllllE#ppL#/#lllOlTl@lVlpp#/#lI##lT###ppA#/#=kLkOkUkDk#ppI#/#==kFkOkkkpWpN#/########!##
pu,kd,ld,ar,gr ###########/##aaaggT#kk#/#aaaagLgU#kk#/#=aa#ggBgOkTkH#/#=aa#ggL#kIkD#/#ll=#gWg@#pL=#/#ll=#gGgA#pA=#/#llEl#gggpRpD#/#lNlIllKgggpp#/#lMlAlY#gAgT#pp#/########!##
pl,kd,lu,au,gu ############/#aaVaAaIaN#kkkk#/#=aaRaAaSakkkk#/###a#aI#kkkk#/#=llllT#kk@kkT#/#==llllAkkMkIkD#/###l#####kUkK#/#pTpNppp#gCgVgEgI!/#=pLppp#gOggg#/#==ppppggg=#/############
pr,ku,ll,al,gu ############/#ppp#==aRaaa#/#ppppAlD==aaa#/#pppB#lRl==aa#/#=ppR#lUlEl@lLaa#/#==p#lMlAlIl=aN#/#kE=pP#lP#lN##gN#/#kkEkWgggRgAgBgg#/#kkMkG==ggggg#/#kkOkk==gggg#/###!########
pl,kr,ll,ad,gr ############/#aaaaaaaSaaa#/#aaaaaBaOaBaaAa#/###a######aY#/#=gggRgEgVl@lSlIlC#/#==gggG#lSlUll#/###gHgT####lAlB#/#kkkkkEpCpIpWpp!/#=kkkk==pYpp#/############
pl,kl,ld,ad,gd ############/#=aaaaallllO#/#==aa==lLll=#/###aaN###l###/#pBp@pYpApp#ggg#/#pFpApLpLpppgSgg#/##pI#####gLgg#/!kTkkkkkkgCgAgT#/#kCkEkkkk#gEgOgD#/############
pd,kd,lu,al,gl ###########/#aMaAaNaaa#kk#/#=aSaTaaaakk#/#####aE##kk#/#pppppppkk#/#pSppppIp#kUkL#/###p##pP#k@##/#gWgOgRglBlElVlAlC#/!gIggg==lRllR#/#gGgGggg==l=#/###########
pl,kd,lr,au,gr ###########/#ggHgE#kk#aPaH#/#gggO#kk#a@aI#/#=ggL#kkkOaaM#/#==ggkk#aa#/###gD##kS#a##/!pGpIppllElElTlA#/#pBpEpWp==llElB#/#pPpApDpp==l=#/###########
pl,ku,ld,ar,gd ############/#=aaaEaS#kR####/#=aaaa#kOkDkDk@#/#llaaaakRkIkkH#/#lll=a#kkPkkY#/#lNll==#kkkk#/#lYllMllEkHkkkk#/##l#lE##k##k#/!ggggWggWpCpIpp#/#=gTgNgEgB#pApp=#/############
pd,kr,ll,au,gd ###########/####==aaPaOaT#/####p==aaaL#/#ppppppaaa#/#ppOpppp=aa#/#p##p###lS=#/#kkkEgAggKll=#/#kIkO#gPgLgRlAlPl#/#kkIkEgSgS#lEll#/#kkA#g@gB#lGl=#/#######!###
pu,kd,ld,al,gd ############/##gg#aEa#####/#ggggaaaapMpS#/#ggg#aAa==pApP#/#=gg#a==ppNp#/#=ggP#aS=pGppRp#/#ll==k#p#p##/#lAl==kkkkkk#/#lRllRlkPkkEkkkA#/#lElLlAlT==kKkMkk@#/###!########
pr,kl,ld,ar,gu ############/#aaaaaaaaE==#/#=aaaaaaD==p#/###aN#aD#aR=ppB#/#kPkAkDkk=ppppA#/#k@kGkEkkpppTpApR#/#k######pE#pE#/#llllY==gYggWgU!/#llllOllgggYg#/#llllSlAlH==gg#/############
pl,kr,ll,au,gl ###########/#==aaHaUaB#kk#/#g==aaTaZakk#/#gEg==aa#kkO#/#gTgg=aa#kWkO#/#=gMggg=#kk#/#==gIgGggkkk@#/###gTgA####kL#/!pYpRpEpGpVllll#/#ppp==lHlIlDl#/###########
pu,kd,ll,au,gd ############/##=aaOaEa#####/##==aOaa#####/####a#a#####/#kkkkkk#ggg#/#kkkPkkk#ggg#/#kDkDkAkLkYkkOggOgG#/###kT##kR#gK###/#pTpEpN==lDlElAlRlS!/#ppp@ppAlAlll=#/############
pu,kd,ld,ad,gd ############/#kk==aaaaa=#/#kEkkkaaaaC==#/#=kTkSk==a==l#/##kU####a@=ll#/!pApBppTppOlBlll#/#ppGppH==lUllAlT#/#ppp==###lNlO#/#pppggggggEgV#/#===gEgLgDgAgRgCgU#/############
pl,ku,ld,ar,gu #####!######/#pYpYp#aaaR####/#p@pApKpaaaaaRaI#/#ppp#aF######/#pTpHpllllllP=#/#pLpU=#llTll==#/#=kHkC#llFllRggW#/#=kkA#llOlYgCggA#/#kkkklE==gggC#/#=kk#==gggg#/############
pu,kr,ll,au,gu ############/#aGaWa@aOaGkkkkRkE#/#=aaTaIaP==kkAkP#/###aA#a#=kkDkE#/#gSgNggMggAgg=k#/#=ggggggg=k#/##gg###g##l!/#pYpppW#lEllll#/#=ppppLlIlOlNll#/############
pd,kd,lu,ad,gd #########!##/##==aaaaagg#/##lL==aaa#gg#/#lNlRllaaYaaSgTg#/#lll#==a#gAg#/##l##k=a#gWg#/#ppp#kRkk=gOgA#/#pDpp@pCkSkkAkgWgO#/#pGpNpU#kDkOkMkE==#/############
pu,kr,lr,au,gl ############/#aaaSappEpCpUpRpL#/#aaaI#==pLpApTpT!/#=aaakkpUppp#/#==a#kkP=ppp#/#g=a#kk#l=p#/#gEgg=kk#l==#/#gBgMggkkkll=#/#gNgIgPg==#llOlD#/#=gDgAgTg@glllM=#/############
pu,kd,lr,au,gr ############/#aOaOaMa@aDaPagEgWgE!/#aaMaOaaP==gggM#/#aaaaaT=#ggIgO#/#aaaappM#=gg#/#k===pp#==gC#/#kkpTpRpp#l=g#/#kkkpEpp#lllE#/#kkLk==pplll#/#kEkSkkB==#lllR#/############
pr,kl,ld,al,gu ############/!aaalllHllll#/#aaa==lPllll#/#aAaYaa==lClPll#/##a#a#==lAll#/#kZkAkTkAkTkklGlAlW#/#kRkEkDkkk==lEl@#/###kA##k=ggY=#/#ppppT=gggg=#/#ppppgTgggg=#/############
pu,kr,lu,ad,gd ############/#gg#aaaaakkH#/#gg#aaaT==kkU#/#gggaaN==kkkR#/#gSgW#a==kkkkT#/#gS##aE##k@#kE##/#lPlElOlRllSlA#ppE#/#lDlUllYllHl#ppY#/#llllLllYllpp#/!lllllll#pp#/############
pl,kl,lr,au,gl ############/#=aEaaSaHaIgNggg#/#=aaaUa#gIggg#/#kYkE=aPaaHgggg#/#kAk=aa#gOggg#/#kLk#p=#gBggg#/#kEk#p=#gS####/#kRkBkRpp#lllNlK!/#kIk@#pp#llll#/#=kRkppplllP=#/############
pd,kr,ll,ar,gr ######!#####/#aaaaagggggN#/#aaaLaP#gNgNgOgC=#/##a###g#gW###/#=ppppppMlEll#/#=pppKpIp#lDlWl#/#kk=pUp@p#lll#/#kk==pApA#lAll#/#kkkW==pY#lEll#/#kkkCkO==#lLll#/############
pl,kl,lu,ar,gd ############/##kPkUkkaaaaI=#/#kMkkk#aaa==#/#kAkkk#aR#aP###/#kLkOkkkggggg#/#=kFkRk#gIgggg#/###kNkH####gg#/#lClOl@llEpMpRpEpPp!/#lllP==pTpppp#/############
pu,kr,ll,au,gd ############/#aa@aDaaEpYpE#kkC#/#aaAaYa#pCpD#kSkB#/#=aDaaapOppkkU#/#==aa#pp#kkM#/#l==a#p###kS#/#lTl=a#ggggg#/#lUlllgggTggIg!/#=lll#ggAgRgEg#/############
pu,kr,lr,au,gd ###########/#llU#aTaLaaRaUaO#/#lllaTaaa@aa#/#llA##a#aH###/#lS=#=ppFpOpOpF!/#l=#==pLpBpRpB#/#gg#kkOpEpApp#/#gg#kkkppp#/#gBgYgkkkS==p#/#=gAgkkkk==#/###########
pr,kl,lu,ar,gd ############/#aaaaEaNkIkLkRkk#/#aaaaA=#kIkWkk#/#aaappDpVkAkUkk#/#a==pp#kSkDkk#/#aT=pppL#kkkk#/#l==pp#k@k###/#llO=pppgggg#/#lllAl=#ggOgAg#/#=llllggYgHgAgT#/########!###
pd,kl,ll,ar,gu ############/###kOk==aaaaR#/###kWkEkU==aaaR#/###kEkkkkaaa#/####k@k##lN=a#/#lMlOlOlNlSlll==#/#=lElBlBlYllll=#/###l###lO#lT##/#ppppgPgLgAgNgg!/#=pSpp==ggg=#/############
pu,kd,lu,ar,gu ############/#lPlAlT#==aaaYaN#/#lAl@lFlgC==aaSaG#/#lllA#gFgO==aa#/#=ll#gEgHgEgaaL#/###l#gZggB#p=#/#kkk#gggE#p=#/#kkkkggggJpp#/#kkk#ggggpp#/#=kPkAkTggg#pp#/#########!##
pl,kr,lu,ar,gd ############/##lKlTlOlE#aaaD##/#lSlRlAllElaa@aU=#/#lDlAlllP#aB#aO##/#lRllllkkRkEkNkT!/#lll==#kkkkE#/#lll=p##kH#k#/#llppp#gggg#/#==pHpppgggg#/#=pppp#ggWgR=#/############
pu,ku,ld,al,gl ###########/##lll@aRaaaa#/##ll#aNaaaa#/#llPl#aAa####/#llElU#ggggg#/#lNlPlTlRgOgFgPgg#/##lI######gC#/!pNpTppS==kkk#/#ppAppPkLkYkk=#/#pp==kkHk==#/###########
pu,kd,lu,ad,gu ######!#####/#llSlE#aaaaa=#/#lllI#aWaaaaW=#/#=llGlUaMaaaAgRgT#/#==lS#aYa=gDgOg#/###l##a=gEgNg#/#pTpTpp=k=ggg#/#pEppp=k==gg#/#pp=k@kGkkkgg#/#p==kRkOkUkNkD==#/############
pr,kr,lr,au,gl ############/#kkkkkkHa@aWaa#/#=kkkOkE#aEaaa#/##k#kN##a####/#=ppppLpAgHgAgg#/#==pppO#gggg#/#l=pppOpLgYgUgg#/#lllpp#gAgMgPg#/#llll=#gLggg#/#llllTlIgPgPgg=#/#######!####
pu,kr,ll,ad,gr ########!###/###aCaaaAlHlAll#/#=aaUaBa#lUll=#/##a####lWlElH=#/#kkkOkOk@lTlAlppN#/#kkkR==#==ppE#/#kkk=gC#=pPpp#/#kS=gggMgApLppp#/#==gggH#pppp#/#=gggTgO#ppp=#/############
pl,kr,lr,ad,gd ############/##aa#kkkkEkAkG#/#aaa#kkkkkIkA#/#aaaRakkkkSkRkN#/#g=####kT#kE##/#g==lllllllN#/#gggllllll@lC#/#gAggg=####l#/!gTggIggFppppp#/#gXggTgRgA==pWpp#/############
pr,kr,ld,ar,gr ############/#aaaaH==#ppp#/#aaaaEgZgW#ppTp@#/#aa==gggpTpEpN#/#aa=#ggY#ppp#/#=kk#ggU###pM#/#=kkSkEgNgIgLlGllA#/#kkk#gg#lLlIlR#/#=kkkgOgO#lTlO=#/######!#####
pr,kl,lr,al,gr ############/#aaaa#######/#aWaOaWa@aEaaagRgO#/###aDa##==gg#/#llllllggHgCgU#/#llll==ggEgOgN!/#lll==ggGgRgDgN#/##l#######gX#/#=pppp#kWkHkOk#/#==ppppEkAkkk#/############
pu,kd,ll,ar,gd #########!##/#aaaOaO==k#ppO#/#aaaaL=kkkppA#/#aaakkkkT#ppF#/#aA==kkkkE#pp#/#a##k#k##p##/#gggggAlWlXlll#/#gggg#lEllll#/#gMggg@gVlHlUlHll#/#gPgIgEgS#lElAlEl=#/############
pr,kd,lr,ad,gd ############/#####llElL#aa#/#####lllE#aa#/#kkkkllllaaT#/#kLkk#llllaG=#/#kAkTk#lllU#a@=#/#=kOk#lllNlRgUg#/###k#lT#==gIgA#/#pppYpEpA==ggKgG#/!pppBpGpDgAgggP=#/############
pu,kl,ll,ar,gu ############/###kSkEkkaaaaL#/#kNkEkkk#aaaa#/#####k##a#a#/#==lOlLlTlllll#/#gSgAlSlTlAlVllll#/#gUgP==#####lB#/#gBggW==pEppTpEpA#/#gggOgOg@pGpppp!/#ggggg==ppp#/############
pu,kl,ld,au,gl ############/#aaaRa#ppLpEpp#/#aaaaaMppppp#/#k=#a##p##p#/#k==gAgMgPgg=l#/#kUk=gCgLgLg==l#/#k@kKkOkIggglll!/#=kOkk===lEll#/#==kTkAkRklSlAlRlS#/############
pl,kd,lu,ar,gu ###!########/##pDpp#aaaNaAaG#/##ppp#aaaaOaN#/#pLpIpppaaaMaLaR#/#pEpLpMp####aTaO#/#pDp=g#lllTl@lB#/#p==gglllPll#/#==gIg###l#l#/#=ggg#kkkkk#/#gggggAkSkkkC=#/############
pu,kl,lr,au,gl ############/#gMgLggggaaaDaR#/#gTgWggg#aaaaT#/!gUggg=#aaaa#/#gGggg=#aa###/#gg=kIkklllRlE#/#gg=kPk#llYlAlJ#/#=kGk@kIk##lE#l#/#=kEkDkk#pAppEp#/#=kMkkkkpppp#/############
pl,kl,lu,ad,gr ############/#aaaaS=######/#aaa==######/#aaSaO=pPpUkPkSkk#/#a=pOpMp#=kkk#/#==p@pp#==kEk#/#=pWpOpVppggEkRk#/###pM#pA#ggA==#/!lTlElllN#gggO=#/#=llllSlgDgIgK=#/############
pd,kr,lu,ad,gd ###########/#aaaaCa==g##/#aSaaaWagggg#/#aSaNaAaB=gggg#/#aM##kO#g#gA##/#p@ppkkGkGkIlJl#/#pHpApVkEkNkE#ll#/#=pT#kkk#ll#/#==#kkkG#l=#/####!######
pr,kl,ll,ad,gu ############/###gIggFll#aa#/#gEgGgOg#lAl#aa#/#gg@gggPll#aa#/#ggg=#lOlOlPa=#/#gg==#lSl#a##/#g==pH#lElGlkk#/#g=ppO#ll#kRkC#/#=pppE#lLl#kPk#/#==pppBlLllkk#/######!#####
pu,kd,lu,al,gu ############/#aPaFaEaIaFa#####/#aIaOaGaa=#####/!aL##########/#gCggTgTgEpGppOpEp#/#gggXgIgW==ppHp#/#gggggEg@==p=#/####g####p##/#=kkkkklPlTllI#/#==kLkk#llll#/############
pu,kl,lu,au,gr ###########/#==aaAa@aLaYgRgE#/#kS==aUaaKagg#/#kk=aaaL#gOgR#/#kGkkkaa#gOgO#/#kFkIkGk=a#gg#/##kY###p##gU#/#lOllT==ppApRpT!/#lTllllpppp#/###########
pd,ku,ld,au,gu ############/#aDaIaaO==kDkpp#/#aRaEaaB=kGkO#pp#/#aa=kkkAkT#pDp#/#=akkkkBk#pNpE#/##l#k##k#pR##/#llll==ggRgAgY!/#llll@=gEgggAg#/#llP=gPgggggg#/#=lCggTggggg=#/############
pr,ku,lr,ar,gd ###########/##pN#ll#aOaE##/#pp#llG#aaa#/#pp#lllPaAaT=#/#ppL#llE#a==#/#ppplTlG#aC=kP#/##p##l#kUkIkE#/#=gGgUgMg#kkkT#/#==g@gVgEgTkk=#/########!##
pr,kl,lu,ad,gr ############/#ppT#aaaagggM#/#pppaaa#gggI#/#pp#aaEa#ggSgT#/#pp#a#aO###gT#/#pp#kL=lElYlOlWlL#/#ppH#k==llRlNl!/#pp#kIk==lGlAl#/#pppEk@kEkklll#/#pp#kMkOkBk==l#/############
pd,kl,ll,al,gd ############/####ppaaaaa#/#ggg@ppH==aaa#/#gg#ppEpS==aWa#/#gg#pEpApApC==a#/#gg#pOpR###=aR#/#gMg#kDkSkVk==l#/#gGggBkOkPkEkElll#/#gDg#kk==lLll#/#gYgUgkkllll=#/####!#######
pl,ku,lr,ad,gr ############/###aaCaaaa###/###aaYaEaNa=###/###aM###aD####/#gggIgAg@lPlUlRlRlP!/#gggT==#lllElY#/#gg==kAkRlllD=#/#ggNkDkk##l###/#==kkkkHpEpNpp#/#=kkkk#pApEpp#/############
pd,kd,ll,al,gr ############/#kkkk==aaaa#/#kSkkkkA==aTaa#/#kYkAkDkkUkkCaa=#/#kS#k@####g###/!lElPlLllllggg#/#lRlAlAlll#gggP#/#lE######ggg#/#ppppppH#gggA#/#=pEpKpEppLpgggO#/############
pu,kd,lu,al,gl ###########/#kkk==aRaaa#/#kkMkk==aaa#/#kYkRkTkkkDaSaa#/###kA###=aa#/#pJpApRp@ppPpEp=#/#ppVppEppMpRp=#/#ppB####pI###/!gUggg#lBlLllR#/#gGgOgOgglll=#/###########
pl,kr,lu,ad,gr ###!########/##lElBlB#aaaa##/##llIlT#aaaa##/#=llllaaakk@#/#==lllaR=kkDkN#/#p=ll#==kkIkO#/#pUpTpF=#=kkMkDkR#/#pMpIp==##k#k#/#pEppppgGgOgSgBgT#/#=pppp==ggEgH#/############
pu,kl,lu,ar,gr ############/##aaaaaTaL==##/#aaaaaaSaUlMlEl#/####aT#a=lIll#/#pApLpPp=gE#lRll#/#pApRpOpgggl@ll#/#pp==ggB#lB###/#p==ggg#kkk#/#==gggEgO#kDkDk#/#=ggggEgMgUkOk=#/########!###
pl,ku,ld,au,gr ##!#########/#kMkDk==aGaUaBaa#/#kkAkkkaaaaa#/##k#####a###/#lSlllPpOppp==#/#lSlCl#pRpRpp=gN#/#l@lOl#pUp=gggR#/#=lDlL#pO==gggO#/#==lB#==ggTgAgH#/############
pu,ku,lr,al,gd ############/#llllC#aTaGaa=#/#lllllOaPaa==#/#lllElJ#aOa####/#llllAlAgMgggg#/#=lUlOlB#g@gggOg#/###lG##gS##gC##/#ppSpTpRpOpSpkYkGkG!/#ppppp==kkk#/#pppp==kkkk#/############
pd,kl,lu,al,gd ######!#####/#gggg#aEaaaa#/#=gWgYgNgXaaaaa#/#=gEgHgY#aO#####/#l@lYgWgEgBppppp#/#llO==#pEpTppp#/#lllT==#pOp###/#llll==kMkBkk#/#=llllDlUkBkkk#/############
pd,kr,lu,al,gu ############/#lHlE#==aSaHaaa#/#lIlO#k==aUaaa#/#lSl@#kkkEaBaBaa#/#llE#kkk==aa#/#llFlEkkkkkLaIa#/#ll#kkkkTkO=a#/##l##kG##k#p#/#gOgggAgFgTpppp!/#ggggTg#pPppOp#/############
pr,kd,lr,ad,gu ############/###kkk#aaa##/#==kkkSkaSaaa#/#llkFkAkX###aXa#/#llClOk@kSkHppTpApB!/#lllH==#pppApN#/#lllllppEpFpOpR#/#ll######ppP#/#=gggSgPggEgEg=#/#==gggggg==#/############
pu,kr,lr,al,gu ##!#########/#gCgHaEaIaPaaaaa#/#gAggRaaaaaaa#/#gDgg==###a##/#gggggElllIlDl@#/#gggggB=lGlAlG=#/##g##gO#pl###/#kkW==pDpRpppBpE#/#kkkkpYppppSpY#/#kkkRkI==pppp#/############
pd,kd,lu,al,gl ############/#gCgg#aDaa####/#gOgUg#aaa==p#/#gGgOgTgaaappp#/#=gGg#aE==ppp#/##gI##aR=ppHpBp#/#kkk#lP###pIpU#/#kYkDkkFlllSlPlIlP#/#=k@kN#lllGll=#/#####!######
pr,kr,lu,ad,gd ############/###lTl@lgggaa#/#llLlOlG#gg#aa#/#llll#gg#aYa#/#=llllKgg#=a#/###ll#gg#=a#/#kkkkA#gCgLgMpApW#/#kkkkOkSgIgH#ppU#/#=kkkSkBgRgRgpp#/#==kkN#gTgS#ppK#/#########!##
pr,kr,ld,al,gd ###########/#aPaa==kkkkD#/#aRaTaaakkkIkS#/#a##a#==kkU#/#p=gggggkkE#/#p==gPgMggP=k#/#pp=gA#gG##l#/#ppp@pSlRlAlYll!/#=pNpEpF==lHlIl#/###########
pl,kl,lu,au,gd ############/#aMa#p#######/#aaaEpYpAplSlBl@lT#/#aa#pIp#=lll#/#aaaOpKp#=lll#/#a##pEppkk=l#/#gg#pRp#kk==#/#gg#pBpEpDkkk=#/#gLgD#pp#kRkLkk#/#=gTgOpLpA#kkk=#/###!########
pr,ku,lr,al,gu ############/##aAaEaaa#pppD#/#=aHa@aZaaapApPpT!/####aT###pUpIpN#/#ggJgUgTg=#pEpRpI#/#ggBgEg==#kC=p#/#ggg==llk==#/#gg==lllkkT=#/#ggllllA#kkCkO#/#==llll#kkk#/############
pr,kd,ll,al,gl ####!#######/#aHaAaSgUg#lT####/#aLa@aAgDg#lT####/#aTa#gg#l####/#aOa#gAgEgNllll#/#aLa#gAgYgllll#/##a#gB##l#lE##/#kkkk==pppRpA#/#kkkTkEppppppH#/#=kM==pppppL=#/############
pd,kd,lu,au,gu ############/#llAllTl#aBaIaNa#/#llRllAllMaAaXaa#/##lLl###aU####/#=kkkk#ggEgRgD!/#==kkHkkBggHgEg#/###k###gggOg#/#ppp@pAppGggg=#/#pppOpRpC#gg==#/############
pr,ku,ll,ad,gu ############/##kAkkH#aaaaaL#/#=kkkOkOaaPaa=#/###kkW#a@##aA=#/#gLgOggggMggRlNl#/#gOggggg==lElU#/##g###==lMlMlY#/#pppppMlOlDlll!/#ppp==lSlOlPlSl#/############
pl,ku,lr,au,gu ############/#kkNkWkOkaMaFaaRaY!/#kkkkN#aaaaaT#/#kkkk#aaaaa#/#pD=kk###a###/#pO==kkHgOgTggUgI#/#pTpE==#gRgTggg#/#ppp=###g#g#/#p@pCppplllTlB=#/#pIpApp#lllP==#/############
pd,kl,lu,ar,gl ############/#gg#lT==aaaaP#/#gWgLgll=aUaZaAaP#/#ggglllAl=aTaP#/#gg#llll==a@#/#gA###l####a#/#kLkEkkkkkppEp!/#kEkLkFkAkk#pWpOp#/#=kKkkkk#pOpWpA#/############
pd,kl,ll,ad,gu ############/#kGkLkUk#aaaaa#/#kEkkkkaaaWaOaC#/#kPkAkTkH##a####/#=kMk@kNklllll#/#==kk#lLlSlll#/###kIk##l####/#pppppgSgggIgM!/#ppRppp==gggN#/#pBpTpUpBpp==gg#/############
pd,ku,lr,al,gu ############/#kNkRkU#aBaSaaaa#/#kkkHkUaNaKaaaa#/#=kk######a#/#==kkNpp@pBpppL#/#lL=k#ppIpPppW=#/#lllO#pE######/#lll#gKgOgWgUggG!/#llTlN#gEgggg=#/#=lllgggg==#/############
pr,kl,lr,au,gl #####!######/#####kNk#aNaEaT#/#lllT#kEk#aUaa#/#lllIlNkTk#aTaa#/#llYlI#kOkka=g#/##l##kJk#==gE#/#ppIpY#kk==gSgY#/#ppppFkOkOgggg#/#ppCpE#==gRg@gg#/############
pl,kr,lu,ad,gu ############/#aaaaaAkkkPkAkS#/#aaRa==#=kkkA#/#aaPapp#==kkW#/#a==pEp#lIlSkk@#/#==pCpLpplClR==#/#=pRpEpFp#lllO=#/###pS###llllP!/#gAgLggOggUllll#/#ggggHg#llll#/############
pr,kl,ll,ar,gu ############/#lNllk==aaaLaR#/#lAl#kWk==aaaE#/#lBl#kAkPk==aa#/#ll#kSkkkkaaL#/#lL###kR#kP##aI#/#gSg@ggAggIppSpSpL!/#ggggUg#pppApA#/#=gggg#pppLpC#/############
pd,kd,lr,al,gd ############/#aWaaa#=gggg#/#aAaEaa#==ggg#/#aPa=k#llFgTgg#/#a==k#llO==gI#/!aR=kkkllPl@==#/#kkkkA#lllRlR=#/#kkkkT##ll###/#kTkUkkBkpIpNpppE#/#=kNkkG#pEpPpApT=#/############
pd,kr,lu,au,gl ###########/##aNaNaOaD==g##/#aYaOaBa@agggg#/#=aa==gDggg#/###a##gS##gF#/#==llGlIlLlSkkA!/#p=llElRlOlkk#/#ppplllG#kk#/#pppT==l#kGkO#/#pMpApTp==#kk#/###########
pd,ku,ll,ar,gr ############/####aaaaE####/#=aaaaaaapp#/##a######pDp#/#lOlAlFlKllllpOp#/#=lAlEllll#pSpF#/###lZlE##l##pL#/#k@kEkWkkSggggAgY#/#kRkAkk#gggOgE=#/#=kEkk#gggT==#/######!#####
pl,kd,lu,ad,gr ###########/#=aRaaa#ggRgA#/#==aaa#ggg#/#p=aaSaNaggOgE#/#pYpMp=###g##/#pEpp==kkkk#/#pPpUpYppkEkKkkE#/##pGp##==kFk@#/!llPllOlGlLlAkSkS#/#llllllEl==#/###########
pu,ku,lu,al,gl ########!###/#aEa@aaaaaggg#/#=aAaNaaa#ggg#/##aS#####gRgg#/#kYkIkBkLkkIkAgDgg#/#kSkNkOkPkk#gAg=#/#kkkHkNkk#gR==#/###kLk###gN###/#lRlTll==pAppp#/#llllpApppp=#/############
pd,kd,ld,au,gl ############/##==aWa@aAaaOgg#/##l==aMaPa#gg#/##ll=aaEaaBgAg#/#llllDlaa#gg#/#lllTlEl=a#gg#/#lMlE####k##g#/!pApTppVpEkkIkk=#/#pYpOpN==kDkUkG==#/############
pu,ku,lr,ar,gr ############/#aaaa==#lllB#/#aaaE==kT#lIlPlU#/#aaaU=kTk#lllS#/#aY=kHkEk@kkDll=#/#==kkKkkkIlD==#/#=kkkCkk#lU=pP#/######k#pYpEpS#/#gggggggpBpp#/#gggggTgS#pp=#/#########!##
pu,kr,lu,al,gr #!##########/#ggggWgOgMaGaIaa#/#gggOgA===aEaa#/#ggggLlMlPlDaa=#/#ggI==lGlUlT=a=#/#ggK=lllGl=kkT#/#=p@##l#l=kkI#/#=ppMpAp=kkkk#/#=ppMpIpkkkkE=#/############
pu,kl,lr,ar,gu ############/#aaaaaaDlOlGl@lW#/#=aaaW==llllO#/####aA##lElM###/#==ggMgGgggAgEgL!/#kH==gPggggXgg#/#kk=g##ggA###/#kCkkk=pBpppYpN#/#kkkk==pppp#/#=kSkkkkpppp#/############
pu,kl,lr,au,gd ###########/##kTkNk#aBaNaaA#/#kHkkkkaOaDaa#/##k###aOaN###/#llPlPlApZpppIp#/#llIlI===ppAp#/#lllNgOggppTp!/#lT==gLggg=p#/#==g@gSgEgg==#/###########
pu,kl,ll,ad,gl ############/###aa#gFg####/###aaaLgEg####/###aBa#gNg####/#=aaAa@aYgSggg=#/##aE#aN##gB#g=#/#pUpE#lXlIlllkk#/#pRp#lElAlTlNkkk#/#pppLlHl==kHkk!/#pp#l==kTkEk=#/############
pd,kd,lu,au,gu ############/#lLlIlO==aaKaRaEa#/!lYlAllRlAaaaJa@a#/##l#lH#g###a#/#kk#gEgRgg==p#/#kk#gWgTgg=pYpP#/#kIk#gg=pppLpW#/#kTkSkg==ppHpS=#/############
pr,kl,lu,au,gr #######!####/#aaKaEaYa#pppHpC#/#=aWaPaaaEpppApL#/##aa###ppIpT=#/#ggggg@gOpFpS==#/#ggggg#ppI=kA#/###g#gE#=kNkDk#/#lSlllPlY#=kEkk#/#=lllllkkkk#/############
pl,kr,ld,au,gd #########!##/#gg#lllaBaOaDaE#/#gg#ll#aaaMa#/#ggP#ll#p=aRa#/#ggSglMlSlMp=aa#/#gH##lI##pBpTpA=#/#kNkEkTkSkIkLp@pEp=#/#=kkkkT#pWpNp=#/############
pd,kd,ll,ar,gd ############/#####aaLaE#gg#/#####aaa#gg#/#kkkkYaaaagBgA#/#kkk##a##gC=#/!kkk#lll#gB=#/#kGkkkAlWlllpRp#/#kOkAkG#ll==pAp#/#kEkIkTkllpppIp@#/#kSkLkC#==pYpOpN=#/############
pd,kl,ld,ar,gl ###########/#aaaO#g@#####/#aaaF#gOggll#/#aaaFgEgZg#ll#/#a=p#gPgW#ll#/#==ppVggglAl#/#=pp#gY###lO#/#ppWp#kSkLkIkAkT#/#=pLp#kKkAkkk#/#==pNpEkEkCkk=#/#####!#####
pd,kl,lu,ad,gr ############/#aaaaagggH###/#aaaY==#gPgYgTgS#/#aa==l@lggMgEgH#/#aalTlAlB#gggLgC#/#=p#lNlOlUgggg#/#=p#lDl#ggggO#/#pppll#g#g##/#ppW#lllEkBkkk!/#ppI#ll#kNkk=#/############
pl,kl,lr,al,gu ############/#=aLa@aaapppp#/#==aSaa#=pDpp#/###aIaP##=pIpp#/#kPkLkLkOkkllJpMp#/#kUkWkVkk#lll=#/#kT#kE###lllA=#/#ggIgRggD#llDlAlH#/#ggggggOllllR#/#######!####
pd,kr,lu,ad,gd ############/##=aaaaallIlG#/##==aaHa#llGlS#/##k@kBaUaTa#ll=#/#kkP#==a#ll=#/#kk#p=aE#=gg#/#kkD#pCppU#=gTg#/#kkI#pEppD#ggUgN#/#kkPkIpLppHpggOgE!/############
pd,kr,ld,au,gd #########!##/#=aMaaTaAaRaP#gg#/#==aaHaaaUagTg#/####a##aG#gUg#/#kkkkkkOkEkUgTg#/#kkkkk@kNkT#gRg#/#k###k#k##g#/#=pNppppllllA#/#==ppp#lCllElL#/############
pu,ku,ld,au,gl ############/#aaEaW#=gYgOggg#/#aaaE#=gSgAgYgg#/#aaaP#kBkKgFggg#/#l=aaWkEkYk=gg#/#l==#kkk==g#/#lllkkkkkY=gB#/#lll#k#k##p#/#lVlIlM#ppEppTpp#/#lHl@lDlppppTpp#/########!###
pr,ku,lu,ad,gl ############/###aaaaaa==#/###aaaNaaRaUkFkF#/###aaGaRaA==kYk#/####aN#aV=kkk#/!gBgUgPgXgk@kNkkk#/#gAgg==kkOkkk#/###gF###k####/#lSlPlUlD#ppppNpS#/#lllllpppppA#/############
pr,ku,lr,au,gr ############/##aGaaAaaEaCpApR##/##aTaaYaa#pp@##/##a###a#ppN##/#llll=gI#ppp#/#lllS==g#pC###/#llI==gg#kUkUkC#/#llgggTgS#kBkEkG!/#==gggLgPgAkDkk#/############
pd,kl,ll,ad,gu ############/#lGlaFaaa@aIaa##/#ll==aaDaOaPa##/#lEll==###a##/#lAlOlT===kIkTkk#/#lTlAgRgB#=kEkkk#/#=gLgAggWpp=kIk#/#=gLgg#pp=kPk#/#gFggg#pWppp=#/#gggg#pLppp=#/######!#####
pl,kl,ll,ad,gr ###########/#aSaaa==kBkO##/#aPaa==kGkEkPk#/#aPaaFkOkRkGkEk=#/##a##kM#k###/#lAlFlAlRl@lppp#/#=lXlll#pWpp#/##l#l##pCpOp#/#gggggPgSpUp=#/#=ggggY#p==#/#######!###
pr,kd,ld,al,gd ############/####aaa==llR#/#aYaTaaaallllR#/#aEaAaaa=lIll=#/###a#g###l##/#ggWggg#kkkHk#/#ggAgFgTggLkkkKk#/#g#####kkSkAkP#/#pppAp@pOpNkRkEkF=#/#pppppS#kFkE==#/#######!####
pl,kr,ll,au,gr ###########/#aAaEaTa==p@pp#/#aDaOaC==pApIpRp#/#aOaLapppppp#/#a=gN####pTp#/#==ggggMgDgOgI!/#=ggggggGgOgP#/###g#####gP#/#kkkGkT==lAlBl#/#kkkklllll#/###########
pl,kr,ld,al,gr ############/#gg#aSa######/#ggN#aOaIakkkk#/#ggRgAaNa#kkkPkA#/#ggU#=a#=kkk#/#gg#=aM#==kk#/#ggY#pplDl=kkP#/#ggE#pWp#lll=#/#gRgA#pEp#lllI=#/#gggNpGppl@llElI#/####!#######
pd,kr,lr,ad,gd ############/#aaaaaaE#####/#aaaaaaH#####/#a###a##ppp#/#kkkkkk@kRpCpp#/#kkkkkkL#pOppS#/##kE#####pM###/#gGggg==lFlElYlT#/#=gggAggEllTlIlL#/#==gLgOgSgS==llX#/#########!##
pd,kl,ld,ar,gu ############/#kEkk#aPaEaRaP==#/#kNkUkkaaaaBgIgB#/#kKkk#aa=gLgg#/##kL###==g@gg#/!llllLlAgBggg=#/#llDl==#g####/#lSlHlIpNpppppW=#/#lA==pEpTppp==#/############
pl,kd,lu,ar,gr ############/####aaL#gggMgH#/#aaaaLaH#gggAgO#/#=aaaaagEgUgR=#/#####aD#gg==#/#kkkkkEkg==p#/#kkRkkkF#gH=pp#/#kO#k@###pApYpp#/#lRllUllSlIpPppp#/#lFllll#pLpEpp#/#######!####
pd,ku,ld,al,gu ###########/#aWaEaGaaaa==#/#aEa@aEaaaakkB#/###aBaL#==kkD#/#gUggTgA==kGkk#/#gggTgkRkRkkk#/#g#g##kA#k##/#ppppDpOlMlll!/#=pEppA#lPlIlDlS#/###########
pl,ku,ld,au,gr ############/##aGaLaGaUaakOkRkD!/##aaDa@aa#kkIkD#/#aaaaaa#kkSk#/#a##a#a#kkk#/#gggOgT=l##k##/#ggggR=lM#ppp#/#ggglUllUlFpApRp#/#g=llOllJ#pp=#/#==lBlClTlL#p==#/############
pu,kl,ll,ad,gl ############/####==aaa###/#kTkkk==aaaa#/#=kOkNkkkaOaaa#/##k@#kF####aa#/#lLlElAlOllllll#/#lIlRlGlGllllll#/###l##lP###lE#/!gPgEgggpKpCpApNpM#/#=gNgOg#pppppS#/############
pl,kl,lr,au,gl ############/#gg#aTaTaNa==k#/#gSggaSaAa==kOk#/#gKggaUaR==kEkk#/#gYg#aaNkkkkk#/##g#a##k##k#/#pGpppp#llllD#/#pCpTppp#lllHlO#/#=p@pGpOpplllUlE#/#==ppp#llElMlT#/########!###
pd,kr,lr,ar,gd ############/#g==aaaa@aHaIaP#/#gggaaaaaaaM#/#gggEg=aaaaaA#/#ggIgPg==aaaaM#/#g##g##aC##a#/#lllHpSppppkTkE#/#llN#pIppp#kkN#/#ll#pPppp#kk#/#=l#pTpOpOpYpkP=#/#########!##
pd,ku,ll,ad,gr ############/#ppp#=aaaaa#/#ppp#==aOaaa#/#ppp#kLkYaEaaTa#/#ppFp#kIkA==aYa#/#ppLpT#kkKk==a@#/#pTpEpDpkkkkL=aE#/#pI###k##k#gG#/!lMlllllggEgKgU#/#=lGlll#gggKgN#/############
pd,ku,ld,al,gl ############/#aIaAaaa######/#aaaaa######/#a##aE#######/#ppppppkAkkkT#/#pppp==kkkkH#/#pP##p####kk#/#gWgEgDgD==llll#/!gNgIg==llNllElF#/#gNgIgl@lPlUlPllA=#/############
pu,kr,ll,ad,gu ############/#aaaagggMgHgOg@#/#=aaa==ggSggD#/###aLaY#==gggD#/#pPppEpMpIpT==gg#/#pRppEpNpppWpgg#/#p#####p#=g#/#lEl==kkkkFkIkG!/#lTlllkkkkBkEkO#/#=lll==kkkkG#/############
pl,kl,lr,ar,gu ############/####aaaaNaTaD##/####=aaaaOaK##/########aPaR##/#ggHgCgNpIppppp#/#=gPgHg==p@pPpRp#/###g####pB#pO#/#llllOkYkPkkkk!/#=lllU==kLkIkTk#/############
pu,ku,lr,ad,gr #!##########/#aaaa==#pTpApH#/#aaNaNaKgggpIpp@#/#aaT==ggW#pEppR#/#aI==#ggI#pppG#/#aL=l#gg#ppp#/#lOlUlR#ggL###p#/#llAlE#ggW#kGkk#/#llllgOgO#kTkk#/#=ll#gggkkk#/############
pu,ku,ld,ar,gu ############/#aaaaaOaPaMaR=##/#aaaaaIa@aEaZgOgO#/#aPaD####==gHg#/!kEkRkAkMkA==ggg#/#kkkSkkgBgggg#/#k#######g##/#ppPpApGllUllll#/#ppApp==lLlYl=#/############
pd,kd,ll,ad,gd ############/#aaaakDkkkkk#/#aaaa==kkkk#/#a##a#==kkk#/#g=pPpOpppSkTkk#/!ggpApXpEp#==k#/#gg==pMp#lT=k#/#ggggpNpEp@lAlWlL#/#gEggg==#lBll#/#gWgggTgEgNlYlll#/############
pd,ku,ll,au,gd #########!##/#aaGaaTaFagggg#/#=aaaaL#gggOg#/##a##aO#ggOgPg#/#pppkSkO#lD=gMg#/#pp#kRk#lI==g#/#pTpA#kSkkClVl=g#/#=pHpkOkkTlIlMlElA#/#==#kk#l@ll=#/############
pr,kd,ll,au,gu ############/#p==aaBaaA#kk#/#ppN==aPaaLakUk#/#ppppaaaE#kIk#/#=ppppaaTaAk@=#/##p####aA#kF##/!lLlElWlOlgRggTgLgA#/#lOlWll#gggg=#/#lBlElSl#ggg==#/############
pd,kd,ll,al,gd ############/#aaa=#######/#aAaOaa==gggEg#/#aDaLaOaTaaggOgOg#/####aT##k####/#kkkkMkkDkkkk#/#kkUkkLkk@kkEkB=#/#k#k###kC#kO##/!lMlUlOllppOppA=#/#lTll==ppGpH==#/############
pd,ku,lu,ad,gu ###########/##g@gRgO#aaaa!/##gHgIgMgVaaWaa#/#gTggg#aaAaNaA#/#gF#######aY#/#kOkL#==lHlCllD#/#kLkTkp==lAll#/#kDk#pp=lll#/#kk#pppp=l#/#=kkpTpOpBp==#/###########
pd,kd,lr,ar,gd ###########/#gggggSaaaaS#/#gggg#aaaa#/#ggNgA=##aW###/#ggU==#kkkk#/#g==llJkUkGk=#/#g=ll###k##/#llYlFlFlIpYppOpO!/#ll@lTlL#pAppT=#/#llMlSlE#pMpL==#/###########
pd,kl,ld,al,gr ############/#ggYgPaEaRaKaVaA==#/#gg#aIaWaa==l#/#gg#a@aEaa=ll#/#ggL#aBa=llll#/#gg#a==lRlHll#/#gA##aE####l##/!pppp==kTkSkAkE#/#pppUpGp==kkk#/#=pNpUpSpppkk=#/############
pl,kr,ll,ad,gl ############/##kkkkaSaaaa#/#kkkIkP#a@aOaaTaY#/!kkkIkP#aN#####/#gkkkEkAlClHlAll#/#gGg=kA#llll=#/#gOgP==##ll###/#gBgg=#pSpEppp#/#gggg#pNppp=#/#gTgOgggppp==#/############
pl,ku,lr,ar,gr ############/#aaaaaaaE####/#aaaaaaa####/#aA####a#####/#kkHkP==lllllO#/#kkkAkklllPlUlB!/#k#k####llN##/#ggWgOgM==pApRpp#/#gggg@gOgOpEppp#/#gRgPgKgSgIgR==pp#/############
pu,ku,ll,ad,gl ############/#aaaa==pOpMpDp@#/#aPaRaaJppBpppAp#/###aAgI####pB##/#=gRgHgg#lNlll#/#==gAgBgglll=#/###gMgP##l#lT##/#=kOkkkIkTkkkkE!/#==kkkkkkk=#/############
pu,ku,ll,al,gl #########!##/#aNaTaaa==#gg#/#aOaPaEaEa=pI#gWgI#/#aMaOaRaFppIpMpgg#/#l==pppKp#gR=#/#l==pppSp#g=#/#lLl==ppp#kkO#/#lAlTlElppppkk#/#lSlOll==p#kk#/#l@lClll==#k=#/############
pr,kl,lr,ar,gl #########!##/###kM==aaaaa#/###kUkE==aaaaO#/###kMkkkaaaYaS#/#kBkUkSkkk==aN=#/#k@####k##a##/#llAlDgWgRgYgYgpp#/#llU#gOggg#ppA#/#ll#gLggg#ppR#/#lllEgBggggpp#/############
pu,ku,lu,ad,gl ############/###gWg#aaa###/###gOgAgTaaa###/#gSggg#aTaUaaaA#/#=gVgMg#aS##aG##/#=gEgRg#kDkEkIpPp@#/#llXgggkCkAkpUpB#/#ll==#kXk#pp#/#lll==kk#pp#/#lllllLkk#p=#/#######!####
pl,ku,ld,ar,gl ###########/#aaPaOaM#gDgg##/#aaaBaEaEg@gOgg#/#a#a##gZgR###/#l=kkkkEkLkEkE#/#l==kkkkkBkE#/#ll=k###kkF#/#llEll=pLpOpp!/#=lElNllpppp#/###########
pr,kd,ll,au,gu ######!#####/#aaIaBaaTlNlTlll#/#aaaOa#lEllll#/###a##l#####/#ppppNkMkkkkK=#/#pppGpAkOkkkU==#/#pppA#kOk@kkOgSg#/#pppP#kNkUkR=gg#/#=pp#kS=gNgGgg#/#==p#==ggEgg#/############
pu,kr,lr,ad,gr ############/#gggg==aaTaa#/#ggg@gTaKaaOaUaRa!/#ggT=pA#a##=lI#/#g==ppEppO==l#/#k=pTppEpplllK#/#kkSpEppplllRlR#/#kkA====lllIlA#/#kkkklllNlOlAlU#/#kkkk==llllH#/############
pu,kl,ll,al,gu ############/###gGgB#aCaap@pE#/#gAgEgIggaa#pPpG#/#gWggRg#aa#pTpO#/#gAggLg#aSaapp#/#gNggg#l=#pp#/#gggggIlT==pp#/#g####lLl=pp#/!kEkHkkkllll=#/#kDkTkk#lRlAll=#/############
pu,kd,ll,au,gu ###!########/#lTlUll==aBaCa##/#lElUlGlaAaaEaO=##/#lPlAlD=##aEaP###/#llgWgHgIpLppp=#/#==gUgHgppp==#/#=gNggD#pp==k#/#g@gIgg#ppkkk#/#ggRgg#=kkkkD#/#gggg#=kkk=#/############
pl,kr,ll,au,gl ############/#aSaaNaIaWakkkFk@#/#aMaaRaOaE#kkIkPkN#/#aaaaKa#kkRkA=#/#a######kk##/#gSgg#==lYlSll!/#ggg#p==lEll#/#ggggpp=lll#/#gTgggpppp=l#/#=gg#pTpOpp==#/############
pd,kl,ld,au,gu ############/##=aaTaSaOaMggN##/##==aaaA#gg##/##l=aaaagg##/#llllaa#gggM#/#llll=a#gg=#/##lTl##k##g##/#kRkTkRkYkUkkpSpp#/#kUkAkkkk#pApp#/#k@kSkCkBkk#pTppU#/########!###
pd,kd,ld,au,gu ###########/#=aNaaP#pppp!/#==aaaGpppSp#/###aa#pOpU=k#/#lllllpD==k#/#lElGll@#==kk#/#lRlAlIlL#=kkk#/##lR###kkEkkE#/#ggEggY#kEkEkkR#/#=ggggkEkSkUkA#/###########
pd,kr,ld,au,gu ############/#==aNaRaUaT#ppp#/#l==aSa@aRaCppSp#/#ll=aaLaB#ppS=#/#llll=a#p==#/#lAlNll=a#p###/##lR###g#kOkAkO#/#ggYgAgMgSggkkkP#/#gggggPg#kkE=#/#=ggggg#kT==#/########!###
pu,kr,ld,al,gr ############/#kkTkA==a@aEaBaBa#/#kkkkCkOaOaaaa#/#kkkkk==aHaa#/##k##kC####aA#/#gg#pRpOpllll!/#ggB#pp#llll#/#gg#pp#lDlTll#/#=ggpp#lOlUlWl#/#==#pppClUlTlElY#/############
pr,kl,lr,al,gl ############/#kAkk#aaaaaa#/#kCkHkAkLaKaaaa=#/#kEkk###aa###/#=kAkR#pppKpXp@=#/#==kLkpppEpG==#/###k##ppG####/#llllYlIgAgAgMgg!/#llll#gBgSggg#/############
pr,kr,ll,al,gu ############/#=aYaRaaa#k###/#=aaaaa#kI###/#ppMaAaRaa#kO###/#pppF=aPaakkk#/#ppApO==a#kkkL#/#pppPpD=aV##k##/##p#p@#gE#lll#/!gPggGgYgXggRlNll#/#gggggg#lIl=#/############
pl,kl,ll,ar,gd ############/#gg#==aaaAaYaL#/#gggp==aaaNaO#/#gg#pRppaaaOaS#/#gg#pEpTp==aaT#/#=gM#pFpTpIppaa#/##gE#p#p##kT=#/!lSlNlOlOlPkkkk=#/#llll#kSkTk@k=#/############
pr,kl,ld,au,gl ############/####aRa==####/#aEaUaCaT==k#pp#/#aDaAaaFkkkkppD#/!aLa==kBkk#pp#/#aa=kPkAkWkkpp#/##l#k#####p#/#lllYlllO==gg#/#lllAllL==ggg#/#lRlElPllGg@gSggg#/############
pl,kd,ld,au,gu ############/#aaS#g@gDgSppp##/#aaR#gPgO#pBpp##/#aaagOgRgFpLpUp##/#=a#ggU#ppp=#/#=a#gg##pT###/#ll=gg#kkkk!/#lNl=gggkkkk#/#lIlll=#kLkAkkM#/#lFllSlPlEkkFkEkI=#/############
pu,kl,ld,au,gu ############/#aNaTaRaaIaDlllElO#/#aOaRaEaaI#lllI=#/##a##aB#ll==#/#pOppWp@ppMlElWkk#/#ppppp#lM=kk#/#####p#kBkHkk#/#=ggPgg#kOkkk#/#==ggggHkEkWkk#/#######!####
pr,ku,ld,ar,gl ############/#llll#aaPaAaL##/#lllllaaaaH##/#lllLlW#aaaa@##/#lllDlH#aN##a##/#lYlY###gEgSgppK#/#kIkVkYkkTgg#ppA#/#kkkAkkEgg#ppY#/#=kkWk#gKggp=#/#==kk#gWg#==#/######!#####
pu,ku,ld,ar,gd ###########/#aa#pEpKpOpWll#/#aaaWpTpEpBpYll#/#aEaM#pEpp@#ll#/#aaapSpp#ll#/#=a#ppp#llT#/##a##p##l##/#kk==ggggNg!/#kkkI==gggAgE#/#kkkkUkgTgEgV=#/###########
pl,kd,lu,ad,gr ############/#aaaa#lll###/#aSaEaaalllll#/####a#l###l#/#gggggSgEgEgT=k#/#=ggggggEgWkAk#/###gYgB##==kEk#/!pApIpHpppk@kkDkU#/#pNppp==kNkkI=#/#pLpIpD==kkEkG==#/############
pu,kd,lu,au,gr ############/##aPaAaaYaakTkk#/##aAaAaaM==#kk#/#aWaLaaa=lI#kk#/#aSaaallElNlkkE#/#aa==lllC#kSkL#/#aa=llllHlkI=#/##g####l#kW##/#ggg@gEpLpppIpMpP!/#=ggg==ppp=#/############
pl,ku,ld,al,gu ############/#aKaRaaaagA####/#aCaAaPaa#gJ####/####aS##gOgg@gB#/#kkEkkk#ggggG#/#=kUkkkkEgggg#/##k##k##g###/#pWp==llllll#/!pTppplIlXlEllTlA#/#=pEpp==lWlOlW=#/############
pl,kd,ld,ad,gr ###########/#aaPaaaWaAlll#/!aaOaYa==lll#/#aaFaCa=llCl=#/#a##pN#l#l##/#gIgBgLpApp#kk#/#ggA#pPpppkkM#/#gSgD#p@pppkkE#/#gggNpApp#kD=#/#=gE#pIpHp#==#/###########
pu,kl,ll,al,gl ############/####aWaaaaa=#/####=aNaSaa==#/####=aRaaa=pC#/#kDkkkk==pp@pR#/#kSkIkIkAkkpTppSpE#/!kTkA####==ppA#/#gEgMgg#ll=ppM#/#gSgPgIgLgllll=#/#gLgUgg#llll=#/############
pd,kl,lr,ad,gr #########!##/####==aaaaa#/####p@pNaaaWaa#/#ppppT=kEaaAaTaL#/#ppp==kFk=aSaE#/#pp==kEkOk==aT#/#ppTkOkPkkkk=aU#/#p###k#k##lO#/#gggggTgAlClSlPlR#/#=ggggW#lll=#/############
pr,kl,lu,ar,gu ############/#ppppaaaaaRaR#/!ppDpA#aaaaFaUaN#/#pApEpY#aaaa@aM=#/#pppB##aI#aT###/#ppppKlClIlRl==#/#pR###lIlll=g#/#kkk#ll=ggg#/#kGkBkkl==ggg#/#kkk#==gggg#/############
pl,kd,lr,al,gr ###########/#aMaPaaaagg@##/#aSaOaYa==#gg#/#aAaaakk#gg#/#aPa==kkkGggK#/#aOakkkOk#ggE#/#a=kkkSk#gRgN#/#lM#k##kG#g##/!llllXlApLpEpp#/#=llTlO#pEpTpp#/###########
pl,kl,ll,ar,gd ######!#####/##aa@aI#lElH#kk#/##aaaR#lEl#kHk#/##aaLaUaSlPlOlkk#/#pBpaaaJlIlG#kk#/#ppp=#lHl#kLkL#/#ppp==#l##kN#/#pppp==ggAgg#/#pBpOpUpTppggAgN=#/############
pu,kd,ll,ar,gd ###########/#aaaO#pLpD####/#aaDa@aSpOpI####/#=aaapOpG#lOlG#/#=aa#pplll#/#kk=#p=#lMl#/#kk=#gg#lUl#/#kUkk#gg#lMl#/#kEkIk#gPgUgEll#/#=kNkEkgSgEgDl=#/########!##
pd,kr,ll,ad,gl ############/###=aaaaaaa#/###==aaRaaaa#/#ppp=a#a#a##/#ppEpppOkkEkUkDk@#/#ppIppEpA==kkk#/#p###pR###kO##/#ll==gHgPgDgSgg!/#lDll==gIgggg#/#lIlNlUlNlHgggg=#/############
pl,kd,lr,ar,gd ############/###aaaaaC####/###aaaDaAaP####/#####a######/#kkkkkSkgggg#/#=kkk==gIgggF#/##kL#kB###gE#g@#/#pGpOpOpB#llLlDlAlA!/#=pEpp#lllllR#/#==pDpApUllllBlK#/############
pd,kr,ld,al,gd ############/#aYaUaNaOaaaaaa#/#aAaPaUaGaaaaaa#/#aWa#####aG#a#/#kkkkkgggg=#/#kkk==ggg==#/##k###gS#g###/#ppppppI#lll#/!pNppEppDpYplll@#/#=ppLpApYpE#llOlF#/############
pd,kr,ll,ar,gr ############/#aaaaaapPppp#/#aaaaa#pWpppH#/#lH=#a####p##/#llkkkkOkWk@kDkE#/#lTlE==kkkTkRkOkF#/#lEll=kP####k#/#lLlElJllggggOgB!/#lNlIlPll==ggUgW#/############
pu,kr,lr,ad,gd ############/#gggggaUaTaaa#/#gOggggS==aaa#/###g####a###/#lllllkkPkCkAkT#/#llllDlE==kDkOkE#/####lHlL##k@#kW#/!pDpSpIppFpOpppT=#/#=ppAppppp==#/############
pd,kd,ll,al,gd ############/###aEaOaHaa=###/###aOaTaa==###/###g=aYapp###/#ggg==ppppp#/#gg@ggpppppp#/#gBgRg=ppSpNpEpp#/#gR=k#pT#pI##p#/#==kAkkOkSlUlNlRl!/#=kkRkPkG#lTlHlYl#/############
pu,kd,ld,ar,gl ############/##aaaaakMkkk#/#aaaa==k@kkk#/#aaaCaI=kkOkLkk#/####pG#kFkX####/#ppUpEp#gZgEgNgO=#/#pppAppTggg==#/#p#####gLgM###/!lllOlllElll=#/#=lLlWllNlIlPl==#/############
pu,kr,lr,ad,gr ############/#kkkL#aaaa==#/#kkkA#aaaaI=lL#/#kkkHk@aGaM=lLlIlT!/##k##aO==lll#/#gggL#aH==lllC#/#ggOgY=pKpSpAlll#/#ggg=pCpUpR==lS#/#ggppppppS==#/#==ppppppp=#/############
pr,kr,lr,ad,gd ############/###aaaa#ggg#/###=aTaa#gUgRg#/#pppCaRaaSaTgIgCgK#/#ppA#lO=##gF###/#pp#llkkTkOkGk@#/#ppplNlO==kkk#/#ppA#llXlF==kk#/#=p#llllP==k#/####!#######
pu,kr,lu,ad,gd ############/#aaaaLaapApApYp#/#aaaTaUaO#pUppp!/#g=#aA##pQ#p##/#gglGlOllTlS#kkB#/#gTg==llIl@lOkk#/#gEgg=llHl#kkB#/#gBgggg=llKkkR#/#=ggggA==#kS=#/############
pl,ku,lu,al,gd #########!##/##pp#lLlJlaaa#/##pp#lBlU#aYaOaY#/##pIppl@lTlIaLaTaA#/#pNpEp#lBl#aH=kL#/#pWpIpGpll#==k#/#p###l#==kSk#/#ggNggggkkkk#/#ggYgAgS==kkkk#/############
pu,kd,lr,al,gr ############/##gg@#==aaaa#/##ggG#pO==aMaa#/##gg#pWpH=aAaa#/#ggggpEpAppNaGa#/#=gggpppp=a#/###gH##p#p#l#/#kkkAkkk#lll#/#kkkSkUkkTkIlllS#/#kkEkHkOkkE#lYlE=#/########!###
pr,ku,lu,ad,gr ############/#pppgT==aaaa#/#ppD#ggD=aEaaa#/#ppI#gggYgN=aa#/#ppD#ggggO==a#/#pS##gU##gD##aE#/#lPl@lYlUlSlAkUkCkEkR!/#llOlll#kkMkKk#/#lllll#kkkk#/############
pd,kd,lr,ar,gr ############/#kkk==aaaaWaE!/#kkkkkaaaIaO=#/####k#p=aGaV=#/#==pXpppS==ggR#/#llRpIpp@pVpEgggE#/#ll==pS==gggP#/#lRlAlG===ggNgRgP#/#=lllgggFgAgDgU#/############
pd,ku,ld,ad,gd ############/#ll#a#######/#ll#aaa#ggg#/#lXllSaaa#ggg#/#lYlM#aaaIggggP#/#lBlI#a==###gN#/#lOlN#a=ppk@kKkE#/!lDlIlpSpppkTkIkH#/#lY==pEpp#kkkS#/#==pMpAppR#kk=#/############
pu,kr,ld,ad,gd ############/#gggggOaaaaa#/#gggg===aaa#/#gggg@pSpGpaNaEa#/#gggTpSppRp==a#/#g==ppppp=aN#/#g##p#p###lE#/#kkEkYkOkNlSlllTlZ#/#kkkOkO#lRlllElO!/#kkkk#lTllElVlD#/############
pl,kd,lr,ar,gl ############/##ggg#aaOaBaUaN#/##gOgg#aaaGaMaA#/#gDgLgggaaaaEaR#/###gR####a@###/#lll#==kkkk#/#lllI#pU=kkkk#/#llllJpEpPpkkIkS#/#lll#pOpEpp=kA#/#lllTlApNppp==#/#####!######
pd,ku,lu,al,gd #####!######/##lTlE#aIaaa==#/##ll#aFaYa==g#/#lTlllCaaagUggT#/#l###a==#gg@#/#ppp#aS=kNkEggT#/#ppp=kPkk#gDgI#/#pCpGpOkRkYkkkgUgA#/#===kOkkk#gMgW#/############
pu,kl,lr,au,gl ############/#aAaSaKaY#kkkkk#/!aMaaaIaHkGkkkk#/#pB=#aV##k####/#ppNgTg@gggg==#/#ppIpLgBgggg=l#/#ppIpV==gO=lllE#/#pppApG===lll#/#pppNppPplllB=#/############
pd,ku,lr,ar,gr ############/####aaaaaYaRaE#/####aaaaaaaL#/#pppp=###aa!/#pppp==ggggT#/#ppWpLpppggYgDgN#/###pE#p#=ggIgE#/#kGkAkS#llllEgOgG#/#kk@kKkSllllAlV=#/#=kk#llllIlN=#/############
pd,kd,ll,al,gd ############/##aHaOaTa==kkk#/##=aaakkkkk#/###a####k###/#==pppFppIp@==#/#ggpLppAppYpOlUlB#/!gg=pGpUppKlDlRl#/#gTgggO===lll#/#gIgYggPgElPllll#/############
pu,kr,ll,ar,gu ############/#aaaaAaS#kT####/#aaaaaakk@kSkE#/##aW#aE##kkkk#/#pEpTpApRpkkkkEkT#/#pTpp==#kkkDkE#/#pp==l#kA##k#/#pplll#gDgTgYg#/#==lPlOllggOgg#/#=lIlll#ggYgg#/#########!##
pr,ku,ld,ar,gd ############/#aaall#kTkAkPkE#/#aa#ll#kKkOkRkK#/#aa#lllkIkkSk!/#aa#ll#kLkkk#/#g=#lFllkkkk#/#gRglLlUlG##kk##/#gIg==lYlpppp#/#gAgOg==#ppp@pR#/#=gLggTgppppOpC#/############
pr,kr,lu,au,gr ############/!aGaSaBakkkkUkRk@#/#aaaDa==kkkkE#/#=aaaaC=kkCkRkD#/##a#a##gE=kkA#/#gggggggC==kR#/#gggggggIgI=kT#/##gI#g##g##lO#/#=pppplGllRll#/#==pppE==lll#/############
pu,kr,ld,ar,gl ############/#aaaSaPaOkOkNkSkBkI#/#aaaOaP=#kkkk!/#aaall#kkkB=#/#a=lEll#kkkK=#/#a=lAlUllk=pSpE#/#g==lElA#kA=pKp#/#gAgglBlOlXp@ppp#/#ggg===pAppp#/#=gggpppppp#/############
pr,ku,ll,ar,gu #########!##/#kBkUkM#==aaOaTaO#/#kkk#gE==aaa#/#kkkgOgSgTgRaEaAaM#/#k=lE#gTgggaaP#/#==llgEgg#pA=#/#=lWl#ggg#p=#/#lll#ggggDppL#/#lll#ggg#ppW#/#lll#gggg@pBpO#/############
pd,kd,ll,ad,gu ############/####aaaNaggSgA#/#aaaaaaH#ggRgA#/#a#aO#a##=gg#/#p=kNkkk#==g#/#p==kkk#lR=g#/#pppkkAkW#lElDl#/#pLpppkIkDklll#/#pEpPpp==#lLll#/#pGp@pNpppBlElGll#/########!###
pr,kr,ll,ad,gu ###########/##aaaaSaa==#/##aHaaaAaEa=p#/####aA#=ppWpM#/#gAg@gFgIgXppppP#/#gggI==ppppL#/#ggg=pppApYpA#/###k###p#pA#/#kkkkkVlAlRlYl!/#=kkkA#lIlClYl#/###########
pr,ku,lu,al,gd ############/!aTaRaa==lDlOllG#/#aEaRaallClOlTllE#/#a##g####l##/#ggggg==#pp#/#ggEgIg@gIkkOkpp#/#ggRgT==kk#ppC#/#gYgA==kkk#ppH#/#gR==kkkk#p=#/############
pl,kd,ld,ar,gu ############/#aaaa==pWppp#/#aaaa@aTaDpHppp#/##aE##a#l=pp#/#gCggO#lll=pAp#/#gPgg#lll=k=#/#gggglLlOlO=k=#/#ggg#lDlUkGkkk!/#=gg#==kUkkPkT#/#==ggAkkRkHkOkTkW#/############
pd,ku,lu,ar,gr ###########/###==aaaaRaG#/###kT==aaKaTaU#/#kTkkkIkBaaLa@aM#/#kkkkkAkaaaA#/##k##kF#==a#/#gggGlElTlLp=a#/#gg#lAl#ppp#/#ggE#lRl#pTpp#/#=gglDllpApSpP#/####!######
pl,kr,lu,ar,gu ############/#=aaaaEaHaTaB==#/#==aaaaGaU==lT#/##a@aE###aN=lHl#/#gUgSgEggEglAlMlUl#/#gggg==llYl=#/#g#####l#l##/#kkkkEkCpSpLpApp!/#kkkkA#pDppp=#/############
pu,kl,ld,al,gd ############/#llll#aaaa=#/#lSlllDlIaAaa==#/#=lllY#aaa=k#/##ll##a=kSkMk#/!ggRgAg#==kLkk#/#ggTgRggTkYk@kEkk#/#gNgEgH==##kW#k#/#gSgRgApCppSpRppp#/#gA==pppppp=#/############
pr,ku,ld,al,gu #####!######/#aLaFaLaOaGlEllKll#/#=aAaaa=lElMll#/#####a#pI=llP#/#ppppWpOpTpA==lO#/#ppppppUpMpR=lL#/####p###pA#g@#/#kkBkkkkgTgGgg#/#kkkk==ggg=#/############
pr,kd,ll,al,gl ############/###aDaIaEa#g@gGg#/###aFaLaEaaggg#/###a####gYg=#/#==pppppTgE==#/#l=ppppT#g=k#/#lllppYpR=kkk#/#lNlNl==p=kkk#/#lAlYlEl=kTkkAkk#/#lBlllkkOkDkYkkR#/##########!#
pd,kr,ll,ad,gr ############/#aaaaaOaa==p#/#=aaRaaOaa=pp#/###aO##appPpp#/#l@lTlSlUlppNpKpp#/#lll==ppBpOpMp#/#lM####pC###pL#/#kkkkggLgIgMgBgI!/#kkkkT==ggLgEgD#/############
pr,kl,lr,ad,gr ############/###aaaa#####/#aIaMaPaaNaIallSlA#/####a#==llMlS#/#gggggllPlEl@lP#/#gggA==#l#l##/#ggS===kOkNkUkk#/#ggBpOpR=kOkkkk#/#==pppp=kLkk#/#=ppppEpGpUkDkk#/##########!#
pl,kl,ll,ar,gu ########!###/####aaaaaaD##/#aaaaaaCaLaIaA=#/####aP###aa##/#lWlOlWll#kNkAkMk#/#lTlAlIlllkkkk#/#lllll#kBkNkPkC#/#l#l###kEk@###/#pApTpDppgggg=#/#pUpLp==ggg==#/############
pd,ku,lu,al,gd ############/##gggaaaaaa#/##ggGg==aTaEa=#/##=gRgg=aEaV==#/####g##lAa###/#ppppplMlMllRlY!/#ppppE#lRlSlllA#/#p@pppS#lE##l##/#pLpMpOpApkDkkkk#/#pRpApXpV#kkkk=#/############
pr,ku,lr,ad,gu ########!##/#=aWaaaE#ggKgR#/#==aaaT#ggOg#/#l==aSaYaIggg#/#lll@aVaB##g##/#ll#kE=#pppT#/#llWlOkE==pppN#/#llH#kRkIkRppOpO#/#ll#kPkkNkppF#/#lllkkkk==#/###########
pr,ku,lr,au,gd ############/##ggg#aCaOaDaX##/##ggggaWaEaTaA##/##ggg@#aWaaMaI##/#gggEgWaaaaaOa!/#gAgY==#a##aX##/#gYgOllJ#pEpR#kUkB#/#==ll#pp#kk#/#=llllppN#kk#/#lllllpppk=#/############
pu,kd,lu,au,gu ############/#aSaRaAaCaaJ=####/#aaAaDaa==####/#aaWa@a==lClLlAlT#/#=aXaalOllDllO=#/##aa###l#lE##/#gAgggF#kkkppT#/#ggggG#kCk#pp#/#gggggEkAk#pp#/#gggg#kRkEkpp#/##!#########
pd,kr,ll,ar,gd ############/###kI#aaaFaB==#/#kkkkAaRaKaE==p#/#kkkB#aaZa@=pp#/#kkRkO#aapppp#/#kkkB#=ppUppDp#/#=kkW#=ppEpEpPp!/##k#######p#/#ggggggClTlRlYl#/#gggEgEg#lLlll#/############
pl,kl,ll,ar,gd ############/###=aaaaB#pp#/###==aaa#pTp#/#ggggaaaaEpIp#/#gWggGg==aaLpPp#/####g##a#p##/#lKlElTlTlkkkkk#/#l@lYlElGlDkkkkk!/#lSlAlCl#kOkEkTkk#/#lElll#kCkUkPk=#/############
pr,kl,lu,ar,gr ############/#####==aaaOa@#/#kOkk#lLlSaaXaIaF#/#kWkk#llIlaaaO#/#kkk#llXl==aR#/#kGkLkkllll=a#/##k##l##l#gE#/#ppSpT#ggggMgPgN#/#ppppgggRgEgIgE#/#=pp#gggggXgZ#/##########!#
pl,kr,ld,al,gl ############/##kkk#aLa#pp#/##kkkDkAaCaPaTpp#/##kk=#a@aUaDpp#/#kk==#aJaN#pp#/#kkWgOg#l=#pDp#/#k=gg#l==pTpY#/#gBgYggglEllpp#/#=gBgUgNglTll==#/#==gg#lElRlIl=#/######!#####
pl,kd,ll,au,gd ############/####gg#aLaaHaE#/#lRl#gggaaaEaF#/#lEl#gg#aaaYaO#/#lllg=####a#/#ll#g=#pSpOpp#/#lCl=kk#pEpEpDp!/#llkkk#pPppp#/#==kkkSkOppp=#/#=k@kkRkGkUpMp==#/############
pd,kl,lu,au,gu ######!#####/###kEk#aDaaOa=#/###kEk#aIaa==#/###kk#aLaagSgS#/#kSk@kkka==gAgR#/#kk###a=#gg#/#ppPppOpMllC#gg#/#pNpUpTpIlLll#gg#/#pUpP==lKlllRgg#/#pB==lllllgg#/############
pl,ku,lu,au,gd ###########/#a@aSaMaUaRaN#pp#/#aFaaRaOaDaAapp#/#k=aEaaPa#pp#/#k=aGaaSapp=#/#kkLkB=a=#pL##/#kkWk=ll#gg#/#kkklLll#gEg#/#k==lYll#gLgT#/#==lllllFgAgD#/#####!#####
pr,kd,ll,ar,gd ############/#pIpM#aaaaL==k#/#pppaaaEaRkOkk#/#pp#aaR==kNkk#/#ppI#aaS=#kOkTk#/#pp#=gggkEkOk#/#pp==gg###k#/#ppM=ggMggSl@lDlT#/#=gAgggLg#lll#/#=gJggWgOgL#lTl=#/####!#######
pd,ku,ld,ad,gl ############/#g@gAgOpp#aaaaO#/#gRgI#pp#aaa=#/#gAgLgpp#aaa=#/#gg#pppaSall#/#gg#ppA#==ll#/#gF##pA#==lll#/#kDkEkEkRkOllllRlW#/#kTkk==lllAlUlD#/#kk==llSllElClU!/############
pl,kd,ld,au,gl ############/#aAaaSa==llTll#/#aWaaaaallBll#/#a#####g=l=#/#g@gMgAgCgRgg=l=#/#gEgIggggggkk#/#gIgGgggg==kk#/#g####g=kkkG#/!pDpXpAp=kkkkkE#/#pIpppkTkkkBkAkL#/############
pu,kl,ll,au,gr ####!#######/#aEaGaGll######/#aTaYall######/#aa#lVl######/#aa#lIll==gg#/#a##lTlIlggggE#/#kRkkl==gggEgO#/#kOkY#l=##gTgM##/#kSkR#ppWppEpOpRp#/#k@kkppCpppBp=#/############
pd,kd,lu,ad,gr ###########/###aaaa####/###aaaDa####/###aaP=gD####/#kkk==gggTgA#/#kkWk==gggOgI#/#kkGkkkEggggL#/###kA####ggP#/#l@lBlLlIlppDppT!/#=lll#pYpOpUpB#/###########
pl,kd,lu,ar,gd ############/#aaaaElAllHllLl@#/#aaaE===lSlllA#/#aaaY=kkllll#/#a=kkkkk=ll#/#aL=kkkBkk==l#/#pU#k###k##l#/#pTpSpO==ggBggg#/#pEpIpp==gUgggI#/#pNpIppppgSgSggD#/##########!#
pr,kd,lr,au,gl ############/#kkk#aLaIaP#ll#/#kAkk#aaDaaOllP#/#=kkBkaaKa#ll#/###kI##=gO#ll#/#pppRpT==ggllI#/#ppWpU==gNg#ll#/!pp==gAgOg#llE#/#ppEgRgGgTgWggll@#/############
pu,ku,lr,al,gl ############/####l==aPaGaa#/#llllllOaDaaa#/#=lll@lFlS==aNa#/#####lFlT###aI#/#kEkRkIkkVkEkBkIkGk!/#kkkLkkkkTkAkV=#/###k###k####/#gCgTgggppppp#/#gIgRggg==ppp#/############
pd,kl,lr,ad,gl ############/##aaaaa#####/##aLaaaa#####/##=aaaTa#####/###aE##a#####/#lllMl@kGkOkLkCkk#/#=llVlI==kYkkk#/###llR#####kS#/!gTgNgLgEgpIppEppD#/#gPgg==pSpIpHp=#/############
pr,ku,lu,au,gl ############/###aWaEaBaBappEpI#/###aDaaUa=#pSpN#/###aaaMllL#pp#/#==a=l@llDlNpp!/#gR=a=lWll##pE#/#ggg=lll#kNkH#/#gTgAg==ll#kNk#/#gOgOggglllkk#/#gMgggg==#k=#/############
pd,ku,ll,al,gd ####!######/####aMaUappp#/#gg#aUa#ppp#/#gggXaRa#pRpp#/#gg#aa#=ppS#/#gg#aA##=pIpI#/#ggT#kTkC#lRlS=#/#gGgOgkkFk@lEl=#/#gCgOgBkkI#ll=#/#=gR#kkkTl==#/###########
pu,kl,ld,al,gu ############/###gPgAgTgE=####/#g@ggKggVgaaaa#/#gIggTg==aOaGaEa#/#gIgg==#aW##a#/#gggpLpYpGpDpE=k#/#ggppDpppp=k#/##l#p##=kNkk#/#lllll==kTkAk#/#llDllTlkkkk=#/##!#########
pd,ku,lr,ar,gr ############/#aaaaTaG######/#aaaaAa@######/#aaaaaBaNaEaKaAaW#/##aA#######aR#/!kRkkB==ggggD=#/#kRkkIkkIggYgB==#/#kO#k###gg###/#pppWpp#llllS#/#ppPpApYpplll=#/############
pd,kr,ld,au,gu ############/#aaPaPaa@==#gEgE#/#aaIaAaa=ppgTgO#/#aaaT=ppp#gg#/#aaapEppp#gg#/#=a=pTpppG#gg#/##kD##pE#pR##g#/#kkkkkYkOlDlll#/#kkkTkRkE#lIlll#/#kkkkkD#lPllSlH#/#######!####
pu,kr,ll,al,gr ############/##aaaaakkkOkG#/#aAaSaHaa#kkUkLkP!/###aO###l=kkL#/#pppTp@pApFllkkN#/#=pppp#lAl==#/###p###lGll=#/#ggggTgOgGlOll=#/#gggggI#lYl==#/############
pu,kr,lr,ad,gd ############/#pRpE#==aaa###/#pApSpk@==aaaa#/#pNp#kkA=aSaHaOa#/#pp#kkkTkA=aMa#/#pp#kkkOkW==a#/##p#kC##kT#=aM#/#llllRlOgHggggA!/#llSlA==gBgggAgR#/############
pu,kl,ld,au,gd #!##########/#llll#aaYaAaSaT#/#lPllllaaAaaaX#/#kO=llE##aM##aE#/#k=llUlTgggpApN#/#kLkGkG=#gg#pp#/#k@kEkkgAgOg#pp#/#kSkBkHk==gO#p=#/############
pr,kd,lu,al,gu ############/#lYlAlMllY#aOaEaa#/#lFllIlllXa@aSaFa#/#lllll#aTaaa#/#l#l###a##a#/#ggSggA==ppkMk#/#ggggppNpS#kIk#/#gg==ppppIkVk#/#===pppApR#kSkT#/#########!##
pu,kr,lr,au,gr ############/#pYpRpaPa@aTa==l#/#pTpE#aMaYaG==ll#/#pLppaa==lllE#/#pEp#aalllllN#/#pp#a=lllWlAlR#/#p##kG####ll#/!kkkkB==ggggR#/#kkkkgggggI=#/#kk==gggNgS==#/############
pl,kd,ld,al,gl ############/##llllFaRaOaTaa#/#llll#aNaIaaa#/#lllKl#aIaPaWaa#/#=lWlAl#a##a##/#=lLlYllDppppp!/#gOgR=l@#pWpIpNpp#/#gOg==#p###p#/#gLgg=#kkkk=#/#=gYgggkOkkA==#/############
pr,kl,lu,ad,gr ############/###ppaaaaaa#/###p#aUaaaCaa#/#ppp######a#/#ppppGkOk@kIkRkk#/#=ppM#kRkPkkkk#/##p##kI####k#/!lllXlIlG==gggL#/#=llOllgggSgTgS#/#==lF==ggSgEgCgI#/############
pd,kl,lu,ad,gd ############/#aLaa#kDkk####/#aPaaaSkIkk####/#=aaO#kMkk####/##a####k@#pp#/#ggggTgAlClO#pp#/#gggB==lOl#pEpS#/#ggH==lMlLllEpBpS#/#gE==lYllDllpBpB#/#########!##
pu,ku,lr,au,gr #########!##/####=aaTaJaOaBaN#/#lll==aNaZaaAaU#/#lllllYaRaaaSa#/##l#lT#p@##aE##/#gg#pRpIp#kkkE#/#gggSpEpHppEkkk#/#ggT#pNpp#kk=#/#gggpDpp#k==#/############
pd,ku,lu,ad,gr ############/#aaTaaa#ggg@gD#/#aEaTaaaaMgggSgL#/####aIaT#ggggO#/#=lMlAlTlH#gggPgO#/#=llllElOgggFgT#/#kklll#gE####/#kk==llNpppp!/#kkk==#pppN=#/#=kkkRkppZpE==#/############
pu,kr,ll,ar,gu ############/#aaaaaBaLgEgAgK##/#aaaEaM==#gOgO##/#aaaI==pI#gAg##/#aaVaSpMpHpOp@gYg=#/#a=l#pBp#g==#/#==l#pp#g=kR#/#=lIl#pp#kkk!/#lLll#pp#kkkR#/#=lllpppkkkE#/############
pu,kl,ld,al,gd ########!##/#aEaaaaaal##/#aBaRaEaWaa#ll#/##aT#####lVl#/#ggggggOllNlE#/#gTgIgg@gO=##lM#/#gOgKg=kIkSkYpApS#/#gNgSgLkkk#pp#/#gO==kkk#pp#/#==kkkkkp=#/###########
pl,kl,ld,au,gd ############/#a@aAaEaP==#g###/#aTaaCaIlllOg###/#aOa=lll#ggg#/#aN==llNllggg#/#a=lllEl#ggAgR#/#p##l#lU#gR###/#pApOpCpOpCkPkCkNk=#/#pEpYpp#kTkk==#/#!##########
pl,kl,lr,ad,gu ############/#aaaaSagUggTgWgO#/#aaa==#ggRggD#/#aaakkkggOggD#/#a=kYkIk#gggg#/#==kkk#gggg#/#=kOkkk##g###/###kK#k#llllN#/#pTpOpIpp#lllHlU#/#p@pYpNpppllllP#/#######!####
pr,ku,ld,ar,gl ############/#gggaaa#####/#gEg#aaa#####/#gEgD#=aE=#####/#g=#=a=kEkkAkV#/#g=#lNlkEkkk@kE#/#pYpRpFlFl==kkkR#/#ppYpTlSlllkkkO#/#pp#lElll==k#/#=p#lWlElLlDl==#/####!#######
pl,ku,lu,al,gu ######!#####/#aPaaaalI#####/#aYaAaMa#lOlAlLlAlG#/####aE#lRllIllA#/#k@kTkkNklEllWllS#/#kkRkk#lll=gF#/##k###lll=g#/#pSpEpppl=ggAg#/#=ppp#==ggGg#/#==pp#=gEggg#/############
pr,kd,lr,au,gl ############/#ppppkk#aaTaY#/#pppS#kIkkaaa#/#ppBpU#kVk#aaa#/#pppM#k@k#aa=#/#ppppkCkM#aa=#/##pE##kN##=ll#/#gWgOgLgPgEgHglllL#/#ggggg==lllA#/#gMggg==llIlG=#/########!###
pr,kl,ld,ad,gu ########!###/#aaLaa==#gGgg#/#aaAaa=ppgIgg#/#aaX=pppA#gg=#/#a==ppPpD#g###/#a=ppppDpIkPkEkR#/#lN###pp@#kOkBkL#/#lIllHllMllHkkk#/#lWllSlAlAl#kWkk#/############
pl,ku,lr,ad,gl ############/#kNkO#aaaaP==gR#/#kkkaaa==gOg#/#kkkaaaSgBggg#/#kk#aOaSgCgOgDgg#/#kk#==gSg@ggg#/#k#######gOg#/#llllHpSpApppp#/!lllDlK==pRpp=#/#=lllIlR==p==#/############
pu,kd,lu,ar,gd #####!######/##pEpLpEpIaaaaaH#/##pTppB#aaaAaDa@#/#=ppp#aaaaNaB#/#=ppp#aT##aE##/#gg=pplAlH#kk#/#gg==#llI#kkN#/#ggg=#ll#kkA#/#gEggg#ll#kkG#/#gAgGgOggClllSkN=#/############
pl,kd,ld,al,gu ############/##l#pEp#aaaa#/#lllTpHpEpAaRaaa#/#lllEpp#aEaEaa#/#ll#p@p#gF=aa#/#llA#pCpRpg==a#/#lN##pT##ggO==#/#kUkkkkkRggHgT=#/#kNkkkWk#gggIg#/#=kkMkOkA#gggg#/#######!####
pu,ku,ld,al,gu ########!###/###aTaCaHa#lll#/###aSaUaCaalll#/###=aPaa#llYl#/####a@aO##lKlE=#/#gHgUgMgPggOglB==#/#gggAgPgg#lA=pS#/#g##g##=pBpNp#/#kkSkkk==ppp#/#kkkkkppUppp#/############
pr,kl,lr,au,gr ###########/#=aaFaaDaaaAaS#/#==aIaaMaaaaW#/#p=aN####aa#/#pppGkIkFkAk@kSk#/#ppp==kFkkk#/#pppOpE==kTkk#/#pI#p###k#kA#/#llllT#gggAgR!/#=llllggAgTgE#/###########
pr,kl,ld,ar,gl ############/####aaaaaaaN#/#aaaaaaaaOaGaE#/###aE#####aaT#/#gBgEgg#kLkFkOkk!/#=gNgYg@gWkkkkk#/##g###kA###kA#/#pppP==lllll#/#pppp==lLllEl#/#=pppppLlMllA=#/############
pl,kr,lu,ar,gr ############/#pW==aaaOaI#lGl@#/#pRp=aaaEaAaRlLlS#/#pYppp=aaaLlUlO#/#pppp==a#lPlL#/#pWpSppp=a#ll#/##pp###gP##l#/#kkkkk#ggNgIgA#/#kkkkkkTgEgSgT=#/########!###
pl,kr,ld,ad,gr ############/#aaa#pppgggP#/#aaa#pAp#ggg#/#=aaaEpp#ggGgL#/#==aaOpUp#gggL#/#kY=a#pO##gO###/#kkkTlRllYllll#/#kkkkPlElRllll#/#kkAkJkO==lAlHlAl#/!kkkkNkT==lWl@l#/############
pr,ku,lr,au,gr ############/#=aIaPaaakAkkkT#/#==aaa#kCkkkU#/##aa###k@kkkT#/#lllllRlNkBkkk#/#llllOlT#k##k#/###lT###pppNpD#/#=gggggppApUpI#/#==ggRgT#ppWpBpK#/########!###
pr,kl,ll,al,gl ####!######/#gOgCgAgTaaaaa#/#gPgAgDg==aaa#/#gAgSgDgg==aAa#/#g##gI###a##/#k=pppSpS#lRl#/#kEkppppXpAlMl#/#k@kkppp#lLl#/#kEkk==p#ll#/#=kAkCkT==#l=#/###########
pl,kl,ld,al,gu ############/###gMgOggOaNaaa#/#ggAgEgT===aRaa#/#gg@ggOlllaaa#/#ggglllGl=aa#/#gg=lllDlAllO=#/#=k=llOlFlTllI=#/#=kA=l###l###/#kTkPkOk=pOpLpp=#/#=kTkLkkppp==#/####!#######
pd,ku,lr,ad,gl #########!##/###aaaappp##/#aaaaa#pBppNp#/#=aaaPa#pOpApRp#/##a##a#kN=pOp#/#g@gCgEgLggkYkLpApR#/#gWgAgRgg#kMkE==#/#g#####kCkEkS=#/#llllllkkkkE#/#lllll#kkk=#/############
pu,kd,lu,ad,gr ############/#==aaaa#ggg#/#lT=aHaaaaggg#/#lOlPlE=aa#ggg#/#lRlIlN==aaggOgD#/#llPl@lR=aE#ggEgN#/#l#l##pN#gL###/!kUkkkGkAppApp=#/#kFkkOkW#ppHp==#/############
pd,kd,ld,al,gd ############/##kkkaaaaaa#/#kkk#aBaaaaa#/#kAkBk##aE#aS#a#/###k#ggTgg=l#/#pppN#ggAgg=l#/#pppYpIgSgIgNlKll#/#pGpUpR#gG==lRll!/#p@pTpT#==llSlHlY#/############
pr,kd,lu,al,gl ############/#aHaaaalSlLlYl=#/#aBaaa#l@ll==#/##a#a#lPll=g#/#pppppl=gAgFgT#/#=pppL#l=gTgEg#/####pS#gRgCgWgg#/#kkkk#gLgOgEgg#/#kkAkkkVgOgWggg#/########!###
pu,kr,ll,ad,gl ############/#aaaaaaMaagg#/#aYaaAaaWaAaGgOgNg#/##a#aY#==gUgCg#/#kkkkO==g@ggg#/#kkkMkWgCgRgAgWgLg#/#kkI=pN#g###g#/#kN==ppp#lLlAl!/#==pppp#lll#/#=pMpppppSll=#/############
pl,kr,lu,ar,gd ############/#kkS==aaaaaIaN#/#kkkkaaaaOaDaE#/#=kkkL==aaYa@aT#/##k####aB#aR##/#ggg#lAlOllllE!/#gPgggSllAllll#/#gSgg#l####l#/#=gCggKpIpTpppp#/#==g#pEpTpppp#/############
pr,ku,ll,al,gd ############/#lLlLll#=aRaaa#/#lElll#==aAaa#/#lAlElllg=aaa#/#llll#ggg=a#/#lRlll#gNggR==#/#lEllllgTggIg=#/#lWlM#####gFgM##/!kOkIkkRkppTpUpCp@#/#kkkk#pppp=#/############
pl,kl,ll,au,gr ############/##=aaEaFa@aapp#/##==aHaAaKa#pWp#/#gggaaNaLa#pAp#/#ggggaaa#pAp#/#ggAgAgP=aa#pp#/#ggP###kE##p##/#lMlAlRl#kTkPkkk#/#=lZlAlYlHkkkk=#/######!#####
pu,kd,lr,ad,gd ############/###lllllaaa#/###lllN==#aa#/#lllll=k#aTa#/#lllT=kkkkOaTaM#/#ll==kkk##aR#/#llkkk@kkCkLpEpA#/#l=#k#kO##pUpI#/#gggPgLggBggpWpP#/#=gUgSgEggAgD#pp#/#########!##
pr,ku,ld,ad,gu ############/####aaaSgNgBgIg#/####aa#ggEgg#/#l==aWa#ggAgg#/#lSllaHaY#ggCg=#/#lTll==#ggH==#/#lIlNlllgIggpp#/#l@#lA###g=ppL#/#kHkOkTkIkkpppCpH!/#kkkk==pppEpG#/############
pr,kd,lr,ar,gd ############/#aaaSaU#######/#aaaaaaUaDaAlBlH#/##a####==llU#/#ggggggRlllAlR#/#gggLgT==llKlHlT#/#g######llI##/#pppY==kkkkkT!/#ppppSp@kBkkBkG=#/############
pl,kd,lu,ad,gr ############/#=aUaaaaaHlAlTlB#/#==aaaa#lDlAl#/######a#lWlRl#/#==gggggEl@lGl#/#k==ggPgT##l##/#kPk=ggRgAgOpBpp#/#kOkPkk=g#pEpLp#/#=kNkEkW==#pBpp#/########!###
pu,kr,ld,ar,gu ############/#aaaAaR==#kkk#/#aaaaR=gZgLkkk#/#aaaLgEgGgO#kkG=#/#aE=gEg@gUgO##kD##/#a=ggRgggRpOpp#/#l##gg##pEpp#/!llOlllllppp#/#lNlCllTllJ#ppp#/############
pl,kl,lu,ar,gd ########!###/#aaaaBaBaDkEkWkk#/#=aaaaW#kOkKkk#/##aA####kGkk=#/#lDlIlllWlEkUk==#/#lllll#kMkgg#/#lllll#=ggg#/#l#####=gCgg#/#pRpppppggUgTg#/#ppppp#ggDgLg@#/############
pl,kr,ll,ad,gr ############/#kk==aaaaaa#/#kkkkaEaRaaaa#/#kkkkW==aaOaS=#/#k#k###a#aO##/#pNpEpVpEpRpIpUp@pAp#/#pNpYpAppppppp#/#pC##p#pT##p##/!lAlRlOllgggIgH=#/#lRlll#gggH==#/############
pl,kl,lr,al,gl ############/#aSaEaTaaa==pPp#/#aAaXaaa==pTpp#/#aSaAa@aappppp#/##a##gM####p#/#lllElDgAgNgKkkk#/#llOlH#gg#kOkk#/#llllLgAg#kkk#/#=llS#gRg#kkk#/#==l#gTg#kOkOk#/#####!######
pl,ku,ll,ad,gr ############/#kkBkk==aaaaH#/#kkkkkAkPaaa=#/#k###k#pS####/#lKlAlEpBpCppppp#/#lOlHl==pAp@pLpp#/#lYlAll==pSppp#/#lB##lO##p##pC#/!ggggggggIgNgA#/#ggggggggIgLgT#/############
pr,kd,ll,al,gd ############/#=aaaaagggg#/#==aaa#gggg#/#l==aIa#gggg#/#lGlUlLaa#ggS###/#lYll==#pKpOpOpT#/#lMlIlllpppppL#/###lUl@##pppCpI#/#kkkkkAkppVpEpU#/#=kkPkCkE#pppEpQ#/#######!####
pr,kr,lr,ar,gd ############/####==aaaaaD#/#lllllaaAaDaIaB#/#llllLlI=aaaDaU!/##lT#l##pM#=g#/#kkkpppppgg#/#kkkpppSpOgDgEg#/#kk#pp==gOgLgP#/#kkP#pI==ggNg@gD#/#kk#==gggEgAgY#/############
pr,kl,ld,ar,gu ############/#aaaa@aGaEaP=###/#aaaaaaL==###/#aO####a=l###/#gWgUgRgLgPlllll!/#gCgUgB==lOlUlNl=#/#ggg=#lE##l##/#ggppppV#kZkk#/#=pppppIpRkEkk#/#=pppppG#kNk=#/############
pl,ku,lu,al,gd #####!#####/###lR#gg#aa#/#lElMl@lgg#aa#/#lll#ggE#aHa#/#=lllMgIgLgKaTa#/###l#gLgV#=pB#/#kkTk#gBgO#=p#/#kkk#gUgC#pWpP#/#=kkkKgSgEgpp#/#==k#gYgO#pMp#/###########
pu,ku,ld,al,gl ####!######/#lllGgEg#aaa#/#lllVgOgIgCaEaEa#/#ll#gPgEgaaa#/#ll#g=#aP=p#/#llN#gW=#==p#/#llW#kAkY#=pRp#/#llA#kTkkPpRpYp#/#lXlR#k@k#ppp#/#lAlDlkk#ppp#/###########
pd,ku,ll,ar,gr ############/#aaaaTaN######/#aaaaTaI#pppp#/#aaaaaappp=#/#a#aC###pHp==#/#kkkkkOkp@pTggM#/#kkkkk#pR=ggI#/###k###gUgAgMgL#/#lDlElFlTl#gggAgK#/#=lDlJlNlAlgggY=#/########!###
pu,ku,lr,al,gu ############/#aCa#lllWpHpEpN##/#aa#llP#p@pAp##/#aPa#lYlU#pCpBp##/#aSaallN#pSpMpp#/#kA=#llH#pp###/#k==ll#gggOgB!/#kkA=lllgggHgT#/#kkkk=#ggg=#/#kkkkkBggg==#/############
pu,kl,ll,au,gd ############/#k@kaaaaaCaN###/#kHk==aaaBa###/#kLkk==##a###/#kEkSkNkIkRlAllll#/#kB##k#==lll#/#gggg#pM==ll#/#ggggA#pUpSpEll#/#gUgggAgpSpp==#/#gGgTgBgOgOppppY=#/######!#####
pl,kd,ll,al,gu ############/#=pAp@pUpSpEpaaa#/#=pGpIpGpppaaa#/#lBl=ppp#aLa=#/#lOlOlBppp#aI==#/#lMll==p#aB=gC#/#=lTll===ggRgK!/###lTl#==ggOg#/#kkkAk==gWggg#/#kkkPkRggLggg=#/############
pd,kl,ld,ad,gu ############/#aMaaRaappppO=#/#=aOaYa#ppp==#/####aR###p###/#gBgUgDgS#lllLl@=#/#ggBgggllOlJ==#/#gggg#lElR####/#gggggTkEkAkHkk#/#gggg#kIkZkkk#/#gggg#kTkEkkk#/#######!####
pd,kl,ld,ad,gl ############/##aaaaaTaaaT=#/#aaTaAaWaOaVaa==#/#aAaA####aa###/#gBg@gggllClll!/#gOgUgTg=llFlllT#/####p#lR#l###/#pppp#kAkTkk=#/#=pApOppKkOkWk==#/############
pd,kr,lu,au,gu ############/#aVaOaTaE==lWlI###/#aAaaalLllOlWlElD#/#aa==lAllllNlE#/#aalllLlllllN#/#=k##lI#l##l#/#=k#gEggRg==p#/#kkkDgVggYgppp#/#kkkgEg=pppp#/#kkB#g@==ppppR#/########!###
pl,kl,ll,ar,gd ############/#aaa#ggg####/#aaa#gCgHg####/#aaaaCgJgIgG####/##a####gU####/#lRlOlNl==pO#kSk#/!lAll==pEpT#kk#/#lWlPlApppp#kAk#/#lP==pLpAp@ppkk#/############
pl,kd,ld,ad,gd ############/#aaaaaGaT#####/#aaaaaS=#####/#a##########/#gPggg@==llll#/#gPgOgLgOlllIllOlT#/#gLgO#####l###/#pOpGpTpCppkOkDkk!/#=pApp==kMkIkXk#/############
pd,kr,ld,al,gd ######!####/##kkkNaSaaaa#/##kkL#aAaOaaa#/#=kk#aHaIaYaa#/###k#a##a##/#lll#gg#pWp#/#lll#gg#pOp#/#lTllW#ggNgEpWp#/#=lNlElAgTg@gCpH=#/#==lB#gEgE#==#/###########
pd,kd,ll,ar,gr #########!##/#=aaaaapppp#/#==aaa#pppp#/####a##pWppp#/#lRlTlll#pDpRpYp#/#=lSlll#g@=pSp#/#####l#gN==pA#/#kWkkkk#ggW=pG#/#kIkkDkIkkHggg=#/#=kSkAkGkS#ggT==#/############
pd,kr,lu,ar,gr ############/##aaaLaE==#kk#/##aaa==lE#kkF#/##aa==lUlH#kEkA#/#aaaAlBl@llOlNkk#/#a==lElHllT#kk#/#a=#lA##l#k##/#gggWgC#pEpppp!/#gggLgHgApRpIpPpS=#/############
pl,ku,lu,ar,gu ############/#==aaaaSaUpTp##/#lD=aaAa@aE#pLp##/#llAl=aPaTaKpOp##/#llSl==aA#pTpp#/#llPll=aD#pRpEp#/##lY###gP#pN###/#kRk==gggAggEgT!/#kkkkggggg=#/#kkkk==gg==#/############
pd,ku,lr,al,gr ############/#=aIaaaallllA#/#==aEaa#llElPlA#/###aN#a#llWlE=#/#ggggRgSgPl@lE==#/#ggggg#l==kP#/#g#####lR=kDkC#/#ppppp#kEkRkEk#/#pApppp#kkYkYk#/#=pppPpOpHkkk=#/########!###
pu,kd,lr,al,gd ###########/##lllSaUaBaaa#/##lllU==aCaa#/##llAlNlU==aa#/###lT#####a#/#gggggGkkkk#/#ggIgg#kkkA=#/#gVgOgg#kA####/#=gNgAg@#pBpOpGp!/#==gEgUgCppp=#/###########
pl,kd,ll,ar,gu ############/#kkk==aaaaO##/#kHkkEkkaaaaaR#/#kDkRkAkTk==aaaY#/##kL##k###aaE#/#gg@gHpUppllll#/#ggP#pWpC#lIlll#/#ggTgTpp#lIlRll#/#gg#pIpA#lll=#/#gg#pPp#lTl==#/####!#######
pl,ku,lr,au,gl ############/#aBaBaEaOapppp##/#aUaaaW#pEpOpp##/#a##aN#pD#####/#k==llllSlDlAlE#/#kkGkGlllllRlDl@#/#kkOkU=lY####lE#/#=kkTkEkBgGgggg#/#==kkk==ggg#/###!########
pu,ku,ll,au,gu ############/#a@aIaAaPaPgEgP#pApB#/#aaaaE#gOgF#pNpI#/#=aaaYaNgg#ppO#/#=aaa#gggpp#/#lMl=a#gggpp#/#lAl==#g##p##/#lKlSllkBkkNkWkkE#/#lElll==kkkkT#/####!#######
pu,kd,lu,au,gd ############/#aRaAaYa==k#pHpM#/#a@aKaakkkkUpApA#/#aEa==kBkGk#pRp#/#aR==kkFkLkU#pKp#/#lA=#k####pDp#/#l==gggg#pp#/#lllSgLggg#pp#/#llllNgSgggpp#/#=lll==gRgAp=#/#########!##
pr,kl,lu,al,gu ########!##/#llA==aJaOaTaa#/#llEllMaAaSaSaa#/#llTllN=aDaAaa#/##l#l#gW##aA#/#kkkggTg@gS=pB#/#kk#ggg==p#/#kTk#ggg=ppD#/#kk#ggpppEpO#/#kTk#==ppApHpA#/###########
pr,ku,lr,ad,gu ############/#aEaaaakUkkDkBkP#/#=aaaa==kAkPkS#/###a#aL#=kkEk#/#lRlElWlOgLgFggk@k#/#lll#ggYgggU=#/#=llL#gggggY=#/##l##g######/!ppppppppOpHpC#/#ppppppppLpT=#/############
pl,ku,ll,ad,gd ############/####aa==#pAp#/#aaaaT==kG#pp#/#aaaaAk@kPkRkOpDp#/#aaa=kJkSkkLpp#/#a=lP#kkk#pOp#/#==l###k#pp#/#=lYlHlggg#pp#/#lll#gggAgGpUp#/#=lSl#gLgIgT#pTp#/#########!##
pl,kr,ld,ad,gu ###########/#==aRaaa#kR##/#g==aaaakk#/#gg@gaaDaA#kk#/#ggAg==aE#kRkL#/#=gNggJ==#kkS#/##g#gL####k#/#pEpYpApHpllll!/#pCpBpN==lllAlB#/#pAp==lLllElF=#/###########
pu,kd,ld,au,gu ############/#aPaEaEaP#llll##/#aNaIaaalllll#/#aaaa#llRlEllO#/#aaaaallMlElT=#/#a##a#lT##lW##/#p==kkkIk#gMgT#/#pppkAkkWkkgAg#/#ppppSkLk@kT#gg#/#=ppp==kOkNg=#/#########!##
pl,kd,lr,al,gd ############/#kkkOkTaBaaa==#/#kkkO#aOaaapp#/#kkOkP#aGaappp#/#k###a==pBpp#/#llWlA#aR=#ppp#/#llllgggYppp#/#lllggIgCgUpSpTp#/#l==ggHgE#pApp#/#==ggIgWg@#pGpp#/########!###
pr,kl,ll,ar,gu ########!##/##aaaaLaA#ppC#/##aaaaaapYpR#/#####aT##ppY#/#=k@kKkkkkpT=#/#==kOkkk#pO##/#gNgEkEkBkEkDkOll#/#gEgBgRkkk#ll#/#gNggL==k#ll#/#gggSg==#lAl#/###########
pl,ku,ld,au,gd ###########/##p#==a@aSaaS#/##pA#llaaIaaU#/#pUp#lllaTaaH#/#pppllRl==a#/#pRpplDlDlOlE=a#/#pA####lF##g#/!kYkNkOkPgFgZggg#/#kAkkk==gEgFgT#/###########
pl,kd,lu,au,gu ############/##pBp#aDaIaAaM###/##pppaaIaa@###/#=pNp#aaaaa=#/#==pW#a######/#gI=pO#kkkk==#/!gOgOgRkPkkAkFklOl#/#ggDgN#kkS==ll#/#ggAg#kT==lTll#/#=gg#==lHll=#/############
pd,kr,ll,ad,gl ############/####aaaa####/#aaaaEaAaaMaaa#/##aa###aR#a##/#=ppUpp#g@gTgg#/#=pApLpppRgPggg#/#kkP=#pE#gA##gA#/#kkT==lAlMlNlOll#/#kkk==lIlElPll!/#=kkkEkGlDlWll=#/############
pl,kd,lr,al,gr ############/####aUaTaa#kk#/#a@aOaDaaaaakk#/#=aTaAaaaa#kk#/######aFa#k=#/#==lllDlElE#k=#/#p=llllElT=ggJ#/#pApSpK=lllgVgOgO#/#ppp====ggDgG!/#pIpEpppggggAgN#/############
pl,kd,lu,al,gr ###########/##aOaOaa#ggg#/##aDaDaaagggT#/####aE##gggA#/#lBlUlllUlBg=k#/#=llll#==k#/##ll##==kk#/!pBpUpTpI==kkkN#/#pOpGp==kkTkIkP#/#pBppkkkkEk@kR#/###########
pl,kd,ll,al,gr ############/#aMaWaaaaa==g#/!aIaEaAaaaa=ggE#/#aVaaaa=gggg#/#aTaRaa==ggggT#/##a#aP##gY#g##/#lPlDlTpppp#kk#/#lOl#pppp#kk#/#lHlR#pSppp#kk#/#lLlElGpSp@pppkI=#/############
pu,kd,lr,ad,gr ###########/#gggIgNgIaMaaa#/#ggggT=#aaaP#/#gggll@lCaAaaE#/#gP=lll#aL###/#==lll#pSpOpP#/#=lllllPpPpOpD#/#####l#pBpp#/#kOkkkk#ppp#/#=kIkNkkBkOppp#/#######!###
pd,kd,ld,ar,gl ###########/#=aaaaYgEgPgBg#/#==aaH#gEg@g=#/###aaI#gDgYg=#/#kkOkkkLggll#/#kkEkk#=lllC#/#k##k#=lAllU#/#pNpppL#llPlTlE#/#=pOppOplTlElW=#/######!####
pr,ku,ld,ar,gl ############/###==aaS#####/#ppppaaNaOaTa@aL#/#pppApE=aaaaL=#/#p##pR#k#aM###/#kkAkPkAkMkkkEkOkM!/#=kkNkDkkkkWk=#/###k###kk###/#gPggg#llUlllA#/#=gggglRlIll=#/############
pl,kl,ll,ad,gl ############/#kk#g==aaaa#/#kBkAkHgggaaaa#/!kk#gSgg==aa#/#kk#gTgEgg=aYaN#/#kk###g##lA##/#kSk#pMpNp@#lIlNl#/#kEkI#pDpp#lll#/#kIkTkEpIppplll#/#kDk#pEpLpEpll=#/############
pu,ku,ll,au,gr ##!#########/#pGpDpHppaLaaMaEaG#/#pEpLp====aaYa#/#pEpp=ggT==aBa#/#pHpggggEgMgUa@a#/#pW=ggggEgWgO=a#/#l#g###gO##k#/#lRlUlGl#kkkSkk#/#=llllkkkk=#/############
pl,ku,ll,ar,gu #########!##/###kkkAk@kaaYaI#/###kkkEkM#aaaK#/#kAkIkkkk#aaaS#/#k##k#k##aA##/#l=pGpEppppgYgA#/#l=pPpEppppgEg#/#lOlPl=ppp#gg#/#lWlIl==pp#gg#/#lNlTll==p#gg#/############
pr,ku,lu,al,gr ###########/#kAkA#aHaHaaaa#/#kTkkGaUaaaaa#/#kk#a##aA#aK#/#k=#gH=llElRlR#/#k=#g=llOll#/#ppA#ggglBll!/#ppR#gggRgO=l#/#pppggg@gA==#/#=ppggWgIgCgK=#/###########
