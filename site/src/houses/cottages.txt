pl,lu,al ###########/#aTaBaaa=####/#aLaaa==####/#a##a######/#pBpl@llBlIlFllL#/!pOp==lLllll#/#pBpOpSpllll=#/#pPpUpp==l==#/###########
pu,lr,ar ###########/###aaaaa@==#/###aaaBaAaR=pH#/###a##=pFpFpT!/#lllllpTpEpYp#/#lllE==pEpNpp#/#llS==pOppOp=#/###########
pr,ku,gr ###########/#ppSpE#kRkOkN###/#ppp#kSkFkU###/#ppppkkFkk=#/#ppp#kk@k==#/#pN####kk###/!gggggggNgH=#/#gggggGgNgU==#/###########
pu,lu,gl #########/####ppSpPp#/#p@ppOpppR=#/#pY####pE=#/!gXggg=lPlH#/#gAgLgSg=lAl#/#gWggllEll#/#g==llAl=#/#########
pl,kr,lu ##########/##kkkk@==p#/#kkkNkIkD=pDp#/#kkEkE=pYppp#/#kkEkYpOpSppp#/#kkW=#p####/#=lUlElLllll!/#=lMllllll#/##########
pl,ar,gr ##########/####aaDa@aA##/#aaaaRaOaAaT=#/#aaaOaWaTaH==#/#a####aXaE##/#pppgggggV#/#pEpp==gggE#/#pRpHpp==ggR#/###!######
pu,lr,gu ###########/#=ggIgOg@ggLgIgP#/#==gIgNggggg#/###ggB####g#/#pNpRppAp==ll#/#=pppN==llMlU#/#==ppllllOlB#/#########!#
kd,ld,au ##########/#aLaOaDaaMaaaL#/#aAaaMaaaaa!/#aaaaaa=l#/####a#==l#/#kkLkk==ll#/#kkAkkEll@llN#/#kkG==lElElL=#/##########
pl,kr,gl ###########/###pAppp####/###=pEpp####/#####p#####/#k==gCgYgEgSgg#/#kkE=gIgOgRggg#/#kkkkT=gRgUgg#/#kkkk@==gBgTg#/#######!###
pr,ld,al ###########/####aaa==##/#aSaDaaaa=ll#/#aPaAaWa=llll#/#aUaa==llElAl#/#aRaEa=##lB#l@#/#a=pppppOpWpD!/#==ppppSpBpOpH#/###########
pd,ku,lr ###########/#kkA#==pppp#/#kk#llpTpIpNp#/#kkkllTlTp@pEpI#/#kkklllO==pP#/#kk#lllSlW==#/#=k#llllElL=#/#==#lllSlBlAlT#/######!####
pu,ku,ld #!########/#l==kWkkBkIkR#/#lllkWkkEkk@#/#lll==kD=pB#/#llll===p#/#lOlOlPl==pEp#/#lSlDlDlOpppEp#/#=lA==ppp=#/##########
kd,ad,gr ###########/##ggT#=aLaaa#/##ggI#==aaa#/#gggC#kkaAaaG#/#ggg#kk==aO#/#ggTgB#kTkkP==#/#=gAgPg@kYkkOk=#/#==g#kTkFkTk=#/#####!#####
pu,kr,al ###########/#####aBaaa=#/#kkIkA#aAaCa==#/#kkkkTa@aOa=p#/#kkkS#aPaAppLp#/#kTkPkA#=pppXp#/#kkkDkApHppp=#/##!########
pl,kd,ad ###########/#aaaaTaaaaa#/#aaaEaOaaLaaa#/#aaA#####a##/#pLpIpVpEpR==kLk#/#ppppp=kkAk#/#=p@ppkkkkMk#/#====kBkkTkIkP#/########!##
kr,lu,gr ##########/#kkkggZgIgUgQ#/#kk#ggggSgN#/#kkD#ggEgVgE=#/#kk#ggg@==#/#kk###gK###/#=kklTlIlllM!/#==#llll=#/##########
pr,ld,ar ###########/####=aaaHaTaB#/####==aaaUaE!/########aJaG#/#lll#ppppOpA#/#lWll#pppp@=#/#lSlUllppOpS==#/###########
kl,ad,gu ###########/#kLkkaaaaa=#/#kk#aa@aaY==#/#kk#aaEaDaIgSgA#/#kYk#aPaUaN=gOg#/#kPk#aD=gMgEgNg#/#kk#==gggg#/########!##
pd,lu,ad ###########/#==aaaa####/#p==aaGaS####/#pEp=aaSaLlIlMlE!/#pUpppP==llRlY#/#pSppEp@plllAl#/###########
pl,ll,gu ##########/!pLpRpIpp==##/#pApMppp=lT##/#pGpp=lTlPlOl#/#pKp==l@lOlLl#/##p####lC##/#gggBgUgMggg#/#gggTggggg#/##########
kd,ar,gl #########/#aaaaSaE=##/!aaaaNaG=##/#gU=a=kk##/#g@===kkk#/#gZgGgkAkkMk#/#gEgOg==kTkL#/#gNgDgg===#/#########
pl,kl,ad ###########/###=aaMaaaa#/#pTp==aYaaaa#/#pOpMp==aaOaa#/#pEppppa@aWaEaY#/##p#pI#kO=aSaA#/!kEkRkkkk==aW#/#kEkkkkkk==#/###########
ku,ar,gr ##########/#gg#=aaaMaA#/#ggS#==aRaAaP#/#ggO#kH==aaP#/#ggW#kNkAkTaAa@#/#gggkkkGk=#/#=gL#kkkk=#/#####!####
pl,ad,gu ##!########/##aaaWaaaaa#/#aaGaaLaWaAaGaO=#/##aUaW###aE###/#pSpTpIppggMgg#/#pOpp==ggg=#/#=p@==ggg==#/###########
pd,ll,gu ###########/#pppppp####/#ppLppp=####/#ppEpppgOgAgKg!/#pMpEpB==gLggRg#/#pUpO==#gO#g##/#pYpBl@lRlElll=#/#==lEllll==#/###########
pl,ku,gr ##########/##==gggggS#/#pLp==gggNgC#/#pEpppgggOgO#/#pIpKpSppgg@gD#/#p#####gP##/#kkDkAkTkkkkE!/#=kkkkkk=#/##########
ku,lr,al ##########/####=aLaTaa#/####==aAaa#/#l==##aTaO##/#lll@kEkGkTkEkE!/#lllW==kkkU#/#=lllS==kk#/##########
ku,al,gu #####!#####/#####aCaBaa=#/#####aRaAaJaT=#/#gNg@gSgIaRa=kk#/#gNgLg#aOaJ=kk#/#ggg#=kOkkk#/#ggg#=kGkk=#/###########
pd,ld,au ###########/##lll#aTaOaYaL#/#llllRlaOaTa=#/#llllE#aNa==#/#lIl@####a###/#=pJppppppp!/#==pOppSpPpApE=#/###########
pr,au,gl ###########/###aTa@aaVaAaNaS#/###aaAaaaaa#/###=aaaaaa#/####a####a#/!pppYpYpL==gg#/#pppLpA==gAgGg#/#=pppPgNgAgPgEg#/###########
kl,lr,ad ###########/####aa#kkk#/####aa#kGkk#/#==aRaaaCkAkTk#/#l==aaU#kYkk#/#l@lSlIaLaEaNkTkk#/#lll==#kMkEk#/#llllPlOkHkk=#/#######!###
pu,ll,ad ###########/#pDpFpBppaaaaT#/#pUpUpR==aaaaG#/#p@pN==#a#a##/#ppBlAlRlVlElRll!/#==lAlHlllll#/###########
pl,kr,gl ##########/##gSgOggg==#/##gFgLgYgg=kO#/#pTp=gE=kEkRkE#/#pp=gA=kkk#/#pLpLppkkkAk@#/#pAppp==kk#/!pGpFppp==k#/##########
pu,kr,gr ###########/#=kkkkkk@kBkF#/#==kkkkkLkEkE#/###k###kS#kW#/#gggP==pPpDpApN!/#gggg==pOpp#/#ggggggpNpp#/#=gggDgUgC==p#/###########
pu,ld,ar ###!#######/#=aaaaE#####/#==aaIaD#####/#pOp@aaTaI#####/#ppWpaaaBlEll#/#ppp==#lXlOlF#/#=ppppFlOlAlM=#/###########
pu,kr,lr ##########/###lllBlEl@lR#/###lllllLlO#/###lE###lIlE#/#kkkO=pNpDpEpL!/#kkkkNpEppp#/#kkkkkK=pp#/#=kkkk===#/##########
pr,kd,gd ###########/#####=ppOpOpT#/#####=pppLpW#/#kkkkTggppp@#/#kkk#gg==pT#/#kkkL#gWggA==#/!kDkEkGkAgNggBg=#/###########
pd,ld,gr #########/#ggggggEgL#/!ggEgLgLgAgF=#/#l=##g###/#l==pppp#/#lNllpOppBp#/#l@lSllNpApFp#/#=lSlHlY==pE#/#########
pr,lu,au ##########/#aaEa@aG#####/#=aSaPaA#####/#==aEaaaa=#/#lM=aP##a###/#lTlUlO=pppp#/#llMlGlpppSpE#/#=lll==ppD#/##!#######
kd,ll,gl ##########/#lElLll#####/#lEll=#####/#l########/#g@gEgFgAggkk#/#gNgEgTg==kk#/#gPgLg==kkIk!/#gg==kTkRkLkK#/##########
kd,ar,gu ##########/#aaaaaa@aAaB#/#aaaaaaLaAaY#/#a####aL#aE#/!kkkgAgSggWgA#/#kkSk==ggg#/#=kLkkP==g=#/##########
lu,ar,gd ##########/####aaaaHaE#/####=aaaOaI#/#l@lClAlaaaTaN#/#lPlElR=g=aa#/#llR==g==aH#/#llgggg==#/#==gSgTgPgOg=#/#####!####
pd,lu,ar ###########/#llPlAlaaaaaW#/#lll==aaDaIaD#/#lllpppaaRa@#/#llpppEpA==a#/#==ppMpPpDp==#/#=pppMpApSpSp=#/######!####
pl,al,gd ##########/####aNaOaTa=#/#==aSaNaa==#/#pTpYa@aaagg#/#pp====gg#/#ppppggggT#/#pAp==gCgggO#/#===gMgJgIgVgE#/#######!##
pd,kd,gl ###########/#g@gTgg==kkk#/#gUgg==kkkk#/#gRggkkkkkH=#/#gN==kGkkkU==#/#g=###k####/!pMpppppCppp#/#=pNpOpRpPpAppY=#/###########
pd,ld,gl ###########/###llll####/###=lll####/###=ll=####/#gSgRgg==ppp#/#gFgFgOg==pLpIpA#/#gBgggggp@pEpE#/#gFgOgPggg===#/#####!#####
ku,ll,ad ########!##/#==aaaa#kTkG#/#l==aaaakLkU#/#lFl=aa@aaVkIkM#/#lLlYlEl=aR#kIkS#/#lElll==#kk#/#=lSlCll==kk#/#==lLllllk=#/###########
ku,ar,gl ###########/#aaaaaTkBkkAkB#/#aaaA==#kkRk#/#aaS==g#kkAk#/#aHaOgWgLggkkYk#/#==gCgg#kkk#/#=g@gMgUgGgkkk#/#########!#
pr,au,gu ##########/#a@aBaaWaAaSaaC#/#aOaaaaAaaaH#/#a######a#/!ggDgAg==pp#/#ggRgNg=ppNpA#/#gggppppEpL#/#===ppppMpK#/##########
ku,ad,gr ###########/####aaaaaa#/#g==aaTaIaEaa#/#ggY=a####aX#/#ggggkEkNk@kGkA#/#ggggP==kGkUkT#/#gggBgUgS==kk#/###!#######
pd,ll,gl #####!####/#ppppOgAgRgg#/#ppppEgDgg=#/#ppp#gOg==#/#pppB#gC==l#/#p@ppA#g=ll#/#pFpEpJ#lAlEll#/#pWpEpBpDllll#/##########
pl,ld,gl ###########/###pDpNg@gggg#/###pEp==gIgg#/###pWpApLpggg#/#pppppp==gA#/#pY##p####gY#/!llllVllll=#/#=lllPlAlNlD==#/###########
kl,al,gd ###########/#aMaTaaa=####/#aOaEaSa==####/#aOaLaEagggg=#/#a@a==gAgg==#/#a####ggP###/#kMkIkNkEkDkGkAkk!/#kEkkkkkkkk#/###########
kl,ll,au ###########/#lSl#aTaEaBa###/!lNlGlaMa@a=###/#lIlIlaaP==###/#lPl#aakkkk#/#lXl#==kHkAk=#/###########
ld,ar,gl ###########/####aaa@aBaT=#/####aaaaa=#/####aaLaN=gg#/####aI#aA=gCg#/!lPllBlIlBgBgZgg#/#lLlElA==ggg=#/###########
pl,ll,au ###########/###aAaaNaOaCa=#/#lTlaAaaaa@==#/#ll=aaaa=p#/#lTlll==pEpRp#/#lNlTll==pEpp#/#lAllll==pp#/#lPlElllllpp#/##!########
pl,lr,gu ###########/#lllllllllZ#/#=llllllFl@lO#/#==llllElElLlO#/#p==llllllP#/#pYp=l##llY##/#pApYpp=gLggEg!/#pWppppgggg#/###########
pl,ku,lr ###########/###llll####/#llllllTkLkEkT#/#llllL==#kNkU#/#llllH=pT#kGk#/#llA=pEpp#kk#/#llEp@pSpppkk#/#==pNpUpTpS#kk#/#########!#
kd,ad,gr ###########/#aaaaa==ggL#/#aaaaNaggggE#/#aaa=gggHgBgE#/#aOaa=ggggg@#/#aO=kN####ggA#/#==kAkkkkkk#/#=kkPkkTkEkSk=#/#####!#####
pd,ku,ll ##########/###lElUlSll##/#==l@lDllll#/#kD=lS##l#l#/!kTkEkOppppp#/#kDkRkY==pRpp#/#kkkWk==pApU#/##########
ku,ld,au ###!#######/#aSaPaSllllk@kA#/#aEaallllBkIkR#/#aa#llSl#kk#/#aa#llUlR#kk#/#=a#lPlMlA#k=#/#==#lTlElY#==#/###########
pl,ll,gr ##########/#lllgggg=#/#lPl#gggBgW=#/#lAl#ggE=pEp#/#lIl#ggLpGpp#/#lDl#==pOp@p#/#=lYlSpGpApBpp#/###!######
pd,ll,ad ##########/#aaAaa#ppp#/#=aEaaappp#/#==aaaEppp#/#l=aTaW#ppp#/#lPlAlN=#pEpEp#/#lWlllpMpUpBp@#/#lOlll==pBpT#/##!#######
pl,ku,gd ###########/#pNpVpkMkAkCk==#/#pIp#kkkkgg#/#pSpI#kkk=gg#/#pSppk=gPggg#/#pp#==gOggg#/#pWp==ggHggLg#/#ppgggMg@gDgAgD#/##!########
ku,lu,al ##########/####aAaaaa#/####=aIaaa#/#kOkAkT==aaa#/#kPk@kkGkOaBaa#/#kLk###lI=a#/!lOllElLlAlB==#/#lllBllllT=#/##########
lu,ad,gl ########!##/#==aaaaa@gEg#/#lTlOaLaaOa#gRg#/#lTlL==aPaaEgRgE#/#lllS==a#gMg#/#llll==#gg#/#=llll==gCg#/#==lllllLgg#/###########
pu,kl,ar #######!###/#aaaSaRaWkEkDkTk#/#aaaCaD==kIkCk#/#aaaRpOp@pPkkk#/#a=pOpNpEp==k#/#==pppppD==#/###########
kd,lr,ar ###########/##kkaaaaSaTaY#/#kkk==aaaAa@#/#=kkIkM==aaTaR#/##k######a#/!llMlAlElRlTlSlElY#/#lllllllOlN=#/###########
pr,kr,ll ###########/#ppppppppFpR#/#pppppp@pBpB=#/##p###pP#pR##/#kkLkO==lIlElOl!/#kkkkkRlZlCll#/#=kkkHkA==l=#/###########
kl,lr,gl ######!####/#g==llllOlBlS#/#gNg@gllllGlYlM#/#gOgg=llllElU#/#gWgg=k=lll#/#gg==k=lllH#/#gOgNkUkSkkk=l#/#==kAkkkk==#/###########
pl,ku,gr ###########/!pTpUpHpppppp#/#pApHppppppp#/#pP######pp#/#kGkD==ggggSg@#/#kkkN=ggggEgD#/#=kkTkAkgggIgE#/#==kkk==gTgB#/###########
lu,ad,gu ###########/####=aaaaa#/####=aEaOaaa#/#lSlRlAgEgDaIaEaTa#/#lNlIlgKgg@=aSa#/#llG#ggg==aY#/#=lG#ggggO==#/##!########
pl,kr,gd #####!####/#kkkTkEkA####/#kkkPkEkW####/#k###kE####/#gg==pNpNpp#/#gg@ggYppp=#/#=gHgOgG====#/##########
pd,ld,gr ###########/#=lIllGl#####/#==llOllllT=#/#gglTlHlllY==#/#ggH==lOlOlMpp#/#ggYg@====pp#/#ggggG==ppp#/#gggggUgLpFp=#/#######!###
kr,ll,al ###########/###aMa@aaaaa#/###=aPaOaaaa#/####a####aW#/#lGlOlDlUllkkGkA!/#lOlRll==kkkX#/#lBll==kkEkC=#/#ll==kkk==#/###########
pd,kl,ar ##########/#aaaaaOaE###/#aaaPaKaF=###/####aaF####/#kDkAkCkk==p#/#kIkKkSkkppp#/#kBkkkppEpp#/#kHk@==ppWpH=#/#####!####
pr,al,gl #####!#####/#==aSaAaCa#p##/#g==aTaa#ppT#/#gRg@gRaaa#pp#/#gAgDggaaapOpC#/#gPgIgTg==#pN=#/###########
pl,kr,ld ##########/#kkkkC==###/#kkkM==####/#kkkll####/#k==lll@pp#/#==llTl#pKp#/#=lLllYlE#pIpI#/#llNlElIlLlApN=#/#######!##
pd,au,gr ##########/###==aaLaAaG#/#ggBgR==aLaaE#/#=ggDgAgBaIaa@#/##ggM##=aa#/#ppppppp=#/#ppSppOppOpD=#/###!######
kr,ad,gd ###!#######/#ggg==aaaa#/#gggggRaaaa#/#gLggEg=k=aAa#/#gIggDgkk==aE#/#gNgWgAkRkGk@kN==#/#===kkkYkRkC=#/###########
ku,ll,ar ###########/#==aaaDaTa@==#/#kC=aaTaUaNaE=l#/#kkIk=aE=lSll#/#kkk===lIlBl#/#=kk==lWlRll!/#==klllll=#/###########
pl,kr,al ##########/#aNaPaaaaaa#/#aTaEaaaaaa#/#a@aRaNaaa=pS#/#aT####==p#/!kkkBkR==pDp#/#kkSkO==pTpLp#/#kkkGpEpLppp#/##########
ld,ar,gu ###########/####aaaaaC##/#gLgEgAaaaaaAaB#/#gOggB==aaaaR#/#g@ggNggaaaaO#/#g##g#l#a##/#llllllOll=#/#=llAlllDl==#/######!####
kr,ll,gl #########/##lElkkkk#/#lHl#kkAk@=#/#ll#kkYkV=#/#ll#kO=gEg#/#ll#==gTgH#/#=lL==gIgSg#/#==gNgIgPgMg#/#######!#
pu,au,gl ##########/#g@gAgEaaaYaKaS#/#ggg==aaa#/#gTgRgg==a=#/#gSgggg===#/#gT#####pH##/!ppEpGpApSpppI#/#ppppPpEpppE#/##########
pu,kr,lu ###########/#lElI#kkkkO==#/#llIlkkkWkA=pW#/#ll#k@kR=pRpIpA#/#ll#k==ppRp#/#ll#kS=pPppp#/#=l=pApHpAppp#/#==pLpppppp#/########!##
pu,ku,gl ##########/!kAkAkpSp@pTp=#/#kIkYkpBpOpB==#/#kDkA#ppp=gO#/#kkP#p=ggg#/#kk#==gLgLg#/#kkkWgNgggg#/##########
ku,ll,gd #########/#ggggE####/#ggg==kFkW#/#gSgEgkTk@kAk#/#gRgU==kkNk#/#=lElOll=k#/#=lWlFll==#/!lNlElFlll=#/#########
pr,kl,lu ###########/##k#lFllMlTl@=#/#kPk#lAllYlSl=#/#kk#lDlllppM#/#kRkkll=pppE!/#kOkLkl==pDpApW#/#=k#==ppppE#/###########
pl,lu,ad ###########/#==aaaa####/#lY=aYaUaaaa=#/#lAlLlL=###a##/#lPlIlG==pLpDpp#/#lllUl==pApApK!/#lllll@lYpDpp#/###########
pr,lu,au ###########/####aaPaOaDa=#/####aaEaOaH==#/####aaEaLapp#/####a#a=pp#/#l@lSlPllAppEpNpS!/#lRlHl==pppp#/###########
pu,kr,gr #######!##/###kkkkkL##/#=kkkkkkI=#/####kR##k=#/#p@pRpIpMppgOgK#/#ppSpp==gNgS#/#ppp==ggEgE#/#pp==gggWgD#/##########
pd,kl,ad ###########/#==aaaaaPaa#/#p=aaaaaAaLaP#/#ppp=#a##aC#/#pNpp==kMkAkWkO#/#pNpEp@pTpPkEkNkSk!/###########
pu,kd,au ##########/#k==aaaa@aS#/#kkPkaaaaHaO#/#kSkPkA==aaaY#/#kPkAkTkHkaaa#/###kS##=aa#/!pSpMpApRppp=#/#=pppppp=#/##########
pl,lu,au ##########/####aaaaS##/####aaaaD##/#pF==###aA##/#pUp==lElHlClA#/#pRpOpRpl@lll#/!pGpIpp==ll#/##########
kd,al,gr ##########/#aSa@aCaEaggg#/#aKaa==#ggE#/#aYa==k#ggG#/#aa=kk#ggR#/#akkkkT#ggU#/!kkGkkIkWkggM#/#=kTkNkAkR#g=#/##########
pl,al,gd ###########/#aIaTaaaa####/#aAaHaaaa####/####aE##==pO#/#ggBggg==pp#/#gCgOggNg@pApSpKp!/#gDgAgP==pppp#/###########
pd,kl,gd #####!#####/#ppppUgMgggg#/#ppp#=gggAgM#/#ppppLkk=gOgA#/#ppp#kEk==gD#/#pTpp#kkk==#/#pIp@p#kkkk=#/#pPpApRpTkkkkk#/###########
kr,lr,au ##########/##lllFaKaOaUaT#/##llR#aSaaRaH!/##ll#k=aNaE#/#llll@kA==a#/#lllT#kkE==#/#=lllkPkOkD=#/#==l#kkkkE#/##########
lr,au,gd #######!###/#aAaPaPa@aSagIgg#/#aRaaEa==#gg#/#aaaalllgg#/#aa==ll#gg#/#aa=lll#gWg#/#=lllTlNlA#gEg#/#=lllllYlPgSgA#/###########
pd,ku,lu #########/#pppp#lYlL#/#ppp@pYllHlW!/#pIpT==#lTlO#/#pApLkOkEklIl#/#==kSkE#lEl#/#=kRkk#ll#/#kkkkkl=#/#########
ll,au,gl ###########/#g@gggaaaOaA##/#gSgg#=aaSa##/#gNgNg#=aaaaA#/#gAgg#lBlaaaM#/#gKgg#lUll=a#/#gEggglll==#/#gFgAgCgTllll=#/#####!#####
pr,lr,gl ##########/####=pppEpP#/####=pppp@#/#gIgggg=ppM#/#gTgCgAgg==p#/#g#####=pR#/!lllllKlSlUlI#/#lllllOlMlElM#/##########
kl,ar,gd ##!#######/#aaaaSaGaAaGaB#/#=aaaaaaOaI#/#=aO###a###/#ggZkNkkkkk#/#gYg@==kkkk#/#gEgLggNkkk=#/#=gCggT====#/##########
ld,ar,gl ###########/#=aaaWaAaR####/#==aaaLaWaO==#/#g=aaaPa@==l#/#ggg=aaH=llS#/#gMgTg==llllM!/#ggggllllLlI#/#gTg==lllUlHlR#/###########
kr,ar,gd ######!##/#aaaaaEaPaM#/#aaaaEaKaE=#/##aaR##aE=#/#kkkHkE=gg#/#kkkkNgOgDg#/#kkkgIgHgEg#/#===gVgMg@g#/#########
kr,ll,al ##########/#kCkE#a@aOaa=#/#kk#aGaa==#/#kkD#aNaRall#/#kkkYaUaDlOlNl#/#kk#==lAll#/#kk#=lElWll#/######!###
kl,lu,ar ###########/####aaa@aY==#/#lElG#aaa==k#/#lOllIaaaBkIkPk#/#lRl#a=kUkCkAkW#/#ll#==kTkNkk#/########!##
pu,kr,ar ######!###/#aaaaaPaM###/#aOaCaOaNaEaS###/#p=###a###/#ppEkkkTkTkTkW#/#pp==kk@kOkI#/#ppp==kkNkT#/#=ppp==k=#/##########
ku,lr,au ##########/#aGaLaEaAaM#kAkO#/#=aa@aRaSaWkOkW#/#==aaa#kkE#/###aa##kk#/#lllllA#kk#/#=lllllkk#/#==lllW#kk#/#######!##
pl,ld,gu ##########/#lllllll##/#llAlllSll=#/#llPlMlAl@lWl=#/#lH####=pRp#/!gOgOgMggEppp#/#gMgIgD==pLpSp#/#gg==pApp=#/##########
pl,ku,au ########!##/#==aTaAaTaT#pBp#/#kD=a@aOaHaSaApGp#/#kkAkaaa#pLpO#/#kkk==aaEpp#/#kkkk==#pL=#/###########
pd,ll,gl ###########/###lAlAllll##/#l@lDlTlllll=#/#lE##lR###lT=#/#gAgIgggggpp#/#gRgOgEgg==pp#/#gEgNgg==pYpLp#/#=gg==ppOpSp#/########!##
pl,ku,ar ##########/####pLpaMaUaD#/#pHppp#aaa#/#=ppp#aaa#/#==p@p#aaaD#/##pWpL##a###/!kEkEkPkAkAkkY=#/#kkYkkSkk==#/##########
pr,kd,gd ##!######/#gggg==k#/#gMgggkAkk#/#gNgOgDpR#kk#/#gA=pIpI#kkS#/#==ppM#kkO#/#=pppE#kOkY#/#pppLp@pMkT=#/#########
pl,kl,ld ##########/####kUkLkFkk#/####k@kOkk=#/####kRkBkk=#/####kT#=ll#/#pPpEpppllNl#/#pEpp==lElOlN#/#=p==llPlY=#/######!###
pu,kr,gu ###!######/#kkkgMgPgAgTg@#/#kkSkU=gEggEgW#/#kkkR=pP=gNg#/#kkkDpAp=gg#/#k==pPppPp=#/#==ppppp=#/##########
kr,ld,al ###!######/#aLaAaMaa=###/#aaaa==###/#aTaHaUallll#/#aOaa=lAlllL#/#aL=kB##lEl##/#==kkkkHkI=#/#=kk@kBkUkS==#/##########
pl,lr,ad #########/####aaaa#/!pBpBpaDaCa@a#/#pOpOpUpD=aIa#/#pBppp==a#/#pWp####aU#/#llllClUlD=#/#llllElT==#/#########
kd,ld,au ########!##/#a@aNaaUaaMaAll#/#=aYaaOaaU#ll#/#==aaaaM#ll#/#k==aaaallP#/#kk=aaa#llM#/#kkkk=a#lXlI#/#kTkAkk==#lT=#/###########
ld,ar,gu ##!########/##aaaaa####/##aaBaUaR=####/#aaaaD==gRggT#/#aaaaSgAgWgEgg@#/#aaLaT=#g#g##/#a=lllRllll#/#==llLlOlllB=#/###########
kd,ar,gu ###########/#kkk==aaaIaP!/#kk@kkkaaTaEaN#/#kTkUkGkkO=aaaA#/####kU##g=aM#/#ggEgXgAggHg==#/#gggggggg=#/###########
pd,ar,gl ###########/####gg==aa@#/#gFgNgggaaaaV#/#gIgOg==aaBaAaT#/#gRgD==###aaF#/!gMgppIpppppA#/#==ppPpppRppR#/###########
ld,ar,gd #########/####aaaT##/####aaa##/####aa=##/#gg==aT=l#/#gNgIgP=lllU#/#gGg@gMllOllD!/#===lBlIlN=#/#########
ku,au,gr ###########/#aaaGa######/#=aaa######/####a######/#gggBgE==kAkOkB#/#gggO==kZkOkOk#/#ggDgAkIkMkkk@=#/###!#######
pr,kr,gu ###########/#gEgDgIgR==kkkE#/!ggggkkkkkR#/#ggg==kkkkA#/#g=ppT==kkkL#/#==pppp@kYkOkF#/#=pppDpApF==kJ#/###########
kd,lu,ar ###########/#==aaaLaH#lWlB#/#kkaaaaalAlA#/#kk==aaaIlRlN#/#kkPk==a#lCl#/#kkEkGkG==#ll#/#=kAk@kPkklll!/###########
kl,lr,ar ##########/#aaaaaaOaI=#/#aaaaaSa@==#/#a####aaS##/#kAk==llIlOlB!/#kSkTk==llWlU#/#kHkUkMkkllLlN#/#kkkkk==lK#/##########
pl,ll,gr ##########/#lRlElFl#gggL#/#lLlOllgggg#/#lll=#gggA#/#lE=pUp#ggXgY#/#l=pp#ggAgU#/#p@pBpppggM=#/#pSpUpBppg==#/######!###
kd,lu,au ##########/####aTaSaEaW=#/####aaa==#/#lHlUlTaa==k#/#llB#aakkk#/#llI#==kkWkN#/#llO==kkEkSkU#/#llkkkkHk@kS#/##!#######
pl,ku,gu ###########/#kSkEkMkAkNkkk@=#/#kNkkkkIkk==#/#kMkkkkkkpp#/#kA##k#=pApp#/!gTgAgCg==ppp#/#ggg==pTpWp=#/#gggpppp==#/###########
pr,ld,ar ###########/#==aaaEaNaAaV##/#llaaaaaWa@##/#ll==###a##/#llAl==pppTpC#/#lSlPlOlPlppTpG=#/#!#########
kr,lu,gd #########/#gggg==##/#ggggkDkYkM#/!gBgUgSkkkAkS#/#=gW=kk@kL=#/##lE#kO#kO##/#=llllAlE=#/#==lll==#/#########
pl,ld,ad ###########/####aaa####/####aaa####/####aaa####/#pEpaAaBa@aM#ll#/#pGp==aWaOaBll#/#pOpBp==aT#ll#/#=pYpApY==#lPlL#/##!########
pl,ku,gl #########/####gIggg#/#pp==gLgTg#/#pUpUppggg#/#p@pRpEp==g#/#pLpN####g#/#kkHkAkYkAkWk!/#=kkkkk=#/#########
kl,ad,gl ##########/####aIaaaa#/####=aaaaL#/#####aD####/#kAkL==gEgIgLg!/#k@kIkRkgggg#/#kMkEkAkLkSggg#/#=kWkkk==gK#/##########
kd,lr,gl ###########/#gGgOgOg######/#gGggg######/#g@gSgAk######/#g=kkkllll#/#==kkR#llll#/#=kkkI#llLlLlA#/#=kSkPkOkOlNlSlW=#/####!######
pl,au,gr ########!##/##pp==aaLaAaY#/#p@pLpppaaaaL#/#pKpHppp==aaA#/#pSpApYpp===a#/#pApGppp=gE=a#/#ppppgggggE#/#=p==gggggL#/###########
kd,lr,au ##########/####=a@aaPaR#/#llllaaaaO#/#lllL=k=aaD#/#lllGkTkkaa#/#lS=kkAkkE==#/#==kkSkkRk=#/#=kkkSkLkEkEkK#/######!###
kr,ld,gu ##########/#####gNgBgOgG#/#####gIgTgg!/#####gSggl#/#kkkkgP=llU#/#kkIkS#==llJ#/#kkkkElSll@lB#/#kk==lEllY=#/##########
kr,ar,gu #########/####aaaWaE#/#=aaaa@aE=#/#=aG##aa##/#gUgEkkkkMkN!/#gUgL==kSkIkA#/#gggI==kkL#/#gggLggkkP#/#########
kd,lr,ar #####!####/#aaaaaRkUkk#/#aaSaG==#kk#/#aaA==lH#kk#/#aaW=llI#kkT#/#=llll#kkA#/#=llllD#kkO#/#lllllFlRkOk@#/##########
kr,lu,al ###########/#kkkNk@aSaPaaa#/#=kkkT==aaa#/#==kkCkN==aOa#/###kOkU###aR##/!lSllOlDlOlGlAl=#/#=llllTll==#/###########
kr,ll,ad ######!###/#kkkTaWaaaa#/#kkk=aEaAaa#/#kkkS=l@aCaOaD#/#kkNkP=lOlJ=aE#/#k=lAlIll==#/#==lTlTlll=#/##########
pr,lu,au ######!####/#aGaa@aFalBlElElN#/#aEaaW==lLlRlAlB#/#aa==lSlElOlFl#/#a===lllll#/#a=pplllll#/#ppppR==lll#/#pppppA==ll#/###########
kl,lu,gu ##########/#lHlVgTg@gEgEgLgS#/#llI==ggSgEg#/#llA#==ggGg#/#ll#kRkggg#/#lllIkk==g#/#ll#kTkk==#/#=llOkOkLkk=#/##!#######
pu,lr,gr ##########/###=llllD##/###=llll@##/!pWpEpYp=lClIlT#/#pppp==llS#/#pp####lI##/#=ggggVgIgCgE#/#==ggKgCgIgK=#/##########
pr,kl,ll ########!##/#=pppppNpUkTk#/#==pppTpT#kBk#/###pOpA###kUkC#/#=lAl@lHlllkk#/#==lClAlMl#kk#/###########
pu,lu,al ###########/#=aOaSaa#####/#==aBaEa#####/#lE=aUa=#####/#lTlOlT==pNpIpBp#/#lll@lRpApppGp!/#llll==ppp#/###########
kr,ld,gu ##########/#ll==kkBkIkR#/#llllkkkKk@#/#llEllR==kkI#/#lO##lA###kT#/#=gEgSgOgOgLgSg!/#==gggggMg#/##########
pu,lr,gu ###########/#==gGggggI###/#pL=gLgggg###/#pApMp=#g####/#pBpGp==llll#/#pppp@==llDlT#/#ppppDpOpNllIlW#/#pppppppl=#/########!##
pr,ku,gd ###########/####gggg=##/####ggAg==##/####gR#g=ppN#/#kkBkOkH=p@pNpSpN#/#kkNkA==ppppI#/!kkkpppMpApCpP#/#kkppppppJpS#/###########
pr,ll,ad #########/#aaaaaa##/#aaaaTaIaB##/#a#aO#####/#pOpWpLpN==lE#/!pppOpWlOlRl#/#pp=lYlDll#/#===l@lDl=#/#########
kd,ar,gr ###########/#aaaaaaaaOaD#/#aaaaaaBaNa@aI#/#=aaaaaEaUaSaE#/###aaS###a##/#kkkkkgggNgH!/#kkkS==gggAgW#/#kk==ggMgUgR=#/###########
kr,lr,al ###########/#a@aF==llElGlAlL#/#aTaLaAallllVlO#/#aRaUaBa==llDlP#/#a####==ll#/!kkkkkkklAlW#/#kkkkkkkS==#/###########
ku,lu,gr ##########/#lAlHlAlYlIl###/#=lYlIl@lLl###/#==lLlll==#/#kA=lll==g#/#kkk=l=ggG#/#kkk=ggggU#/#=kkgggAgEgT#/#####!####
pu,kl,ld ###########/#lllll==pApO#/#llll==pBpOpG#/#lLl@lSlHpIppppN!/#lClA==###p##/#lMlOkUkSkEkkkk#/#==kDkkkkk=#/###########
pu,ld,gu ###########/##pCpApP#gHgUgHg#/#pppGpN#gAggA=#/#ppp@pPpRgSg==#/#ppppIpgg=l#/#pppp#glllO#/#=ppp#lNlllT#/#==ppplTll=#/######!####
kl,lu,ar ##########/#=aaaaY####/#==aaaA####/#kM=aaaM#lRlT#/#kIkk=aalIlS#/#kRkIk=a@#ll#/#kIkHkOkk=ll#/!kSkkkkkll#/##########
pd,ad,gl ###########/###==aaL####/#pp#==aWaaa!/#pp#g=aOaHaa#/#pp#gOgEgW=aUa#/#pppSgOgg==aH#/#ppS#gPgMg@gT==#/###########
pd,kl,gr #####!####/###ggggEgDgO#/#=gggggRgI=#/#=ggggNgOgW=#/#pp=ggE=kk#/#pYpB==g=kAk#/#pApEpSpUkkkk#/#pWp@==kMkkk#/##########
pr,ll,al #####!#####/#lSlAlUlKaTaaaa#/#lOlDlNlaaaa=#/#lOll#aIaa==#/#lBlSl#aMa==pT#/#l@ll#aappDpE#/#lYll#=pppp#/#llllppppS=#/###########
ku,ll,au ######!####/###aSaAaGaaVkEkR#/###aAaOaakGkAk@#/###aNa==kkk#/#aaaa=kkk=#/#aa=l###k##/#a==lNlDllll#/#==lUlNlGlll=#/###########
kr,ad,gu #########/#aaaaMa###/#=aWaaAaT###/###aN#####/#g@gDgUgDgIkkF#/#gPgggkkkR#/#gCg==kkkY#/#===kkkS=#/######!##
pl,ku,ll ##########/####kAkM==lB#/#kOkOkLkD==ll#/!kEkEkkOlCl@ll#/#kkGk==lll#/#kkDpppp=lN#/#=pOpDppp==#/#=pLpOpppp=#/##########
ll,ar,gd ###########/#lllaaaaaB##/#lSl#=aaaLaO##/#ll#==aaTaG##/#lEllg=aaaAaB!/#ll#gggaaaE#/#lllggggF=a#/#lUl#gUgDg@gO==#/###########
lu,ar,gu ##########/#aaaaA==ggN#/#aaaY==gGggO#/#aaagNg@gCggT#/#aaS=#gL##gE#/#=lllEllMlSl#/#=lllllIll#/#=lllllPll#/#######!##
kr,ld,gu ##########/#lll#kkNkN##/#lll#kkkN##/#lll#kk==#/#lAlllkkgCgS#/#lWlElP#==gRgS#/#lAlXlE==gGgYg#/#lYlAl@ggggg!/##########
ku,ll,gd ###########/#kHkCkTkAkkCggg#/#kSkEkCkT==gYgg#/#kkkA====gg#/#kkkllllg@gV#/#k=lDlAlFll==#/#==lNlNlClll=#/####!######
kd,lr,gr ######!####/#llllllKlY==#/#lllllAlN==g#/#llN###lE=gg#/#kkkk=gggFgB#/#kkk==gggOgU#/#kk==ggggUg@#/#=kEggggDgEgR=#/###########
ku,ad,gd ##########/#aaaaaaa##/#aaaaLaGa@a##/#aaNaaTaIaLaT##/#a#####aA##/#gg==kUkRkXk!/#gLgggkOkkIk#/#=gXgIgF==kS=#/##########
ku,lr,ar #########/#aaaaaaRaN#/#aaaaaaGa@#/##aOaE###aS#/#kHkkkR==lO#/#kkkk=lLlD#/#kk=llllU#/#===lGlAlNlD#/#######!#
lu,al,gu ###########/#lPlAlCaEa#####/#lLlR#aLaa==gA#/#llMlSaa==g@g#/#ll#aagDgLgOg#/#ll#==ggAgg#/!lllgEgUggMgg#/#l==gggggg#/###########
pr,ad,gd ##########/###aaaaA==#/###aaSa==pS#/#ggaFaAaNpppD#/#gg===ppEpR#/#ggg==ppHpA#/#gRgAgMg==pGpW#/#=g@gMggEgpp#/#######!##
kd,ll,ad ##!#######/#aaaa==ll#/#aaBaOaMllll#/#aWaW==lElll#/#aLaOl@lIlll=#/#aE###l#l##/#kEkkkkkkk#/#=kCkkkkIkkE#/##########
pl,ku,au ###!######/##kka@aUaOaaH#/##kkaMaaaaU#/##k#aRaa=pS#/#kTk#aAaa=p#/#kOk#a=pBpUpH#/#kk#==pIpTp#/#kk#=pEpRpp#/##########
pu,ku,gr ##########/#kEkH#ggEgYgD=#/#kGkS#gggE==#/#kk@kSgggPpOpT!/#kkAkSgH=pEpWpE#/#kk#==ppp#/#=kkppppp#/##########
pl,ku,gr ###########/#pEpYpEpppppp#/#pNpAppppppp#/#pDp@pBppppp=#/##pU#####p##/#kCkkTkSkkOgggY!/#kkkk==gggS#/#kkk==gggE=#/###########
pl,kr,au #######!##/###aRaOaOaKaN##/###aFaLaaEa##/###a###a##/#pHpSpp==kkC#/#pppp=kkPkR#/#pRp=kkkEk@kA#/#===kkkkkG#/##########
pd,ku,al #####!#####/#kEkLkYkRaTaaa=#/#kOkAkF#aNaUa==#/#kRk@kkUaaa=p#/#kkk#aBappp#/#kkk#==ppp#/#kkkkpppGpSp#/#=k==pppEpMp#/###########
pr,lu,gl ###########/#gDgA==llWllMlE#/#gOgg==lAllUl#/#gMgAggglllMl#/!g####pP=ll#/#pppppp@==l#/#=ppppXpOpF==#/###########
ku,lr,gr ###########/#k@kRkkYkEkAgggT!/#kEkWkk==#ggN#/#kGkkkllY#ggI#/#kk==lllggK#/#k==llElO#ggA#/#==llllGlNgU=#/###########
pr,kl,gd ###########/####ggggR###/####ggg=###/####gS#g=###/#kIkEk@kH=pppIpT!/#kLkk==ppppN#/#kKkkppppppA#/#=kLpppppSpOpN#/###########
pl,lu,gl ###########/#pCppp==#gg#/#pPpp==lL#gGgT#/#pOp==lMlS#gAg#/#pFplFlElDll@gSg#/#==llFlOllgg#/#=lWllll#gFg#/########!##
lr,ad,gr ##########/####aaaa##/####aFaSaa##/####aO##aC##/!ggCgRgO==lRlO#/#gggglWl@lAlY#/#gggllPlAlC=#/#g==lllE==#/##########
pr,kd,ad ##!#######/#kkkaNaDaaa#/#kk#==aaa#/#kNk#p==aLaW#/#kIkkpppaOaA#/#kBkOkLppTp@==#/#=kO#ppppH=#/#==#pppLpLpA#/##########
lr,au,gl ###########/#gD==aSaaPaEaYa#/!gUggaaaUaLa@a#/#gMg#==aaAaOa#/#gg#llaaaa#/#gIgMgllS=aaa#/#gGgE#lllLlL=a#/#gggllll==#/###########
pu,ll,au ##########/#=aIa@aOaAaa##/#==aEaaa=##/#pG=aW#a####/#pApRpElBllll#/!pLppE=lHlNll#/#=ppDpOpJ=lTl#/#==ppp==l#/##########
pl,kr,ld ###########/#llkkkNkIkF###/#lllkkkk@###/!llNl==kkkk#/#lWlElYlD=kkkkR#/#lA####p=kk#/#pDppppp==k#/#pEpHpOpWppp==#/###########
pl,ar,gl ###########/##aaaaTaE=###/##=aaaaU=###/#pLpaaB=gCgOgDg#/#pEp===gggg#/#ppp==gLgWgOg!/#pTpHpEp@pTgGggg#/###########
pd,ku,lu #!#########/#lWlGlElK#pppp#/#lOlUllI#ppp=#/#llVllDlUpBp==#/#llllSlpOp@kNk#/#llll#=kEkk#/#lllllCkkkk#/#lll==kkk=#/###########
pl,kd,gd ##########/####kkkNkk#/####kYk@kRkk#/#####kR##k#/#gg==pIpOpLpD!/#ggHggSppp=#/#ggPgAgN====#/##########
pu,ll,gl ##########/#gHgR==pSpTpEpS#/#gIgggpUppLp@#/#gSggg==ppM#/####g#=pp#/!lGllllll=#/#lNlElDllll=#/##########
pl,ld,ad ##########/#aaaaaaa=#/#aNaaaaAa==#/##a###a=l#/#pMpEpp=lll#/#pOppp=lJll#/#pOpE=lllAllB#/#pNplMllYlRl@lR#/##!#######
kr,ar,gd #########/####aaOaDaG#/####aaaaA!/#gggaaO=k#/#gg#a==k#/#ggG#==kLkP#/#gSgEgkkkAkD#/#gE==kDkUkGk@#/#########
pl,kd,gr ##########/##pTppp=###/#pTpAppp=kk#/#pIpBp=kkkk#/#pRp@==kRkkMk#/#pEpM=##k#kE#/#=ggggggAgT!/#=gggggRgO=#/##########
pr,kl,gd ###########/##kkggR#####/#kk#=gBgggg#/#kEk#==ggMggK!/#kYk#p=ggEggL#/#kEkkpppEgEggA#/#kkkppIp@pT=gT#/#kEk#pppIpT==#/###########
pu,kr,gl ###########/#gSgRggg=####/#gNgMgGgg=####/#gUgg=pp@####/#gGg==ppO#kk#/#gg=pWppU#kkD#/#=ppIpppT#kk#/#=ppOpppSpkk!/###########
pl,ld,gr ###########/###lOllllgM##/#==lPlIlTl#ggB#/#pT==lHlHl#gg#/#pBppl@lJlT#gg#/!pOpEp==lS#ggS#/#pBppp==#g=#/###########
kd,ld,gr ###########/####gggDgM###/#llggggggTgA#/#ll==#g##g#/#lRlOl==kkkk#/#lBlRlOlW==kLkAk#/#l@lBlElAllkMkSkM!/###########
kl,ll,au ###########/###lOlaaDaIaMa#/#lWlll==aaa#/#lElElSlllaaa#/#lBlTlClll=aa#/##l###l@#k=#/!kLkNkAkMkkkk=#/#=kIkCkEkkkk=#/###########
pd,au,gr ###########/##pppWaOaMaa@aL#/##pp#=aJaaaW#/##ppPpgSgU=aa#/#pppOpRggT==a#/#ppUpO#ggg==#/#pDpIpK#ggggI=#/##!########
pu,kd,al ###########/#=aEaPaaaaa##/#==aaaaaa=#/#k=a##aH####/#kkk=pPpApSpTp#/#kk@kRkpOpSpYpp!/#kEkYkEk==pp=#/###########
pd,lu,gd ###########/#lDllCl######/#lll==#ppp#/#lllgggppp#/#l==gg#ppFpL#/#==ggg@gOpYpEpH#/#=ggVgIgM#pBpOpG#/#######!###
pu,ar,gd ##########/####aaagE##/#==aaa#gPg#/#p@pOaaaagRgB#/#ppE==aN#gCgO#/#pppB==#gHgB#/#pppSppAgLgE=#/#######!##
pu,lu,gd #########/#p@pHpLp==##/#pFpApXplMlN##/#pLpS==lEllT#/#pO===lll#/#p=g=lll#/!ggggg=l#/#gPgPgOgPg==#/#########
pd,kr,ld ###########/##pppppppN=#/##pGppppp==#/###p#p#p=k#/#lllllS=kkBkN#/#llllR==kkkO#/#llUl==kWkYkHkT#/!lBlSlMkkkUkMkNk@#/###########
pu,ar,gu ##########/##aaaaaaTaO#/##aaaaaaAaE#/##aG##aI####/!pNpOpEgDgOg@gUgT#/#pSpTp==ggWg#/#ppOppL==gg#/#=pppp==g#/##########
pr,ar,gd ######!####/#gggggBaaaaY#/#gggg#aaaaO#/#gggg#p=aaT#/#ggKgggpL==a#/#g@gCgg#ppP==#/#gAgEgSg#pppN=#/#=gDgRgUgMppppC#/###########
ku,ll,gr #########/#l@lNlllll#/#lElXlAlTlll#/#g=##lM###/#gW==kkAkSk#/#gOgD==kSkk#/#ggggkKkk#/#gggAgH==k#/#!#######
kr,lr,al ##########/###aOaYaaa##/###aIaEaaa##/####aP##a@##/#lllllkDkOkR!/#lllU==kkMkL#/#llT==kkHkEkU#/#===kkkkkG#/##########
pu,ld,ad ###########/##l#==aYaaa#/##l#pS==aaa#/#ll#pNpU==aa#/#lllSpPpApOpRaFa@#/#ll#pppRpK==#/#ll#pppEppM=#/#lPlOlOpppppL=#/#######!###
kd,lr,gr ###########/####gAgG==kk#/!ggggEgKkEkkk#/#ggNgG===kkk#/#ggU==lE=kTkFkO#/#gglllPl@lU=kO#/#==lllDlAlB==#/###########
ku,al,gu ##########/#aRaaaaaaa#/#=aYaGaaaaa#/##aO#####aS#/#kTkUkCkS==gWgO#/#kIkkkDgAgRg@g#/#kTk==ggRg=#/##!#######
pl,ku,al ######!####/####kNkOaMaaa#/#kSkTkIkN#aUaTaa#/#kkkLk@kMaa=p#/#kkkk#a==p#/#kkkk#==pNp#/#kkkk#=pSpp#/#kkkkkOpppp#/###########
pu,kr,gr ##########/#ggggI=####/#ggDgEgLpRpApTpS#/#ggC==pPppp#/#gB==##p#p!/#gT=kkkkkMkA#/#=kkkkkkEkM#/#==kkkkDkHk@#/##########
pl,kr,lu ##########/#p@p==kkkkA#/#pTpBppkkkT=#/#pHpTpp=kB==#/#pP####lL###/!llMlLlElEllEl#/#llTllMlll=#/##########
pr,kl,ar ###########/##pppaRaIaEaLaB#/##pppT==aaaS#/##pppO==aaNaC#/#pp=kOkkkaa@#/#pB==kLkOkk==#/#==kGkSkEkkk=#/#####!#####
pr,kd,gr ###########/#kkkkkkpppW#/#=kkkBkJ#pppE#/#=kkkLkA#ppp#/#ggWkPkEkW#pppF#/#gggA=k@kUppp#/#ggg==#pppN#/#=ggggpTpBpApG#/#######!###
lr,al,gl ##########/###a@aaaaa#/#==aFaaaaa#/#gX=a###aa#/!gEgEgllllElK#/#gLgDg=lllUlN#/#gFgAgNgg=lClA#/#gUgDggg==lY#/##########
kl,ll,gu ########!##/#==lYlYll#kTk#/#gDgUlDlUlDl#kIk#/#ggP=lGll#kGk#/#ggggM=l@lWkUk#/#gggg==#kL=#/###########
ku,ll,gd ########!##/#gggggggRkOkN#/#gGgTgggEg#kkT#/####g###kkI#/#lDl@lLllllkk#/#=lHlElXll#k=#/#==lElll#==#/###########
lu,ad,gd ##########/#aaaaaaaa#/#aaaaaIaCaaH#/#a######aI#/#g==llElElSlN#/#gTgglllllD!/#gAggg@lll=#/#gRgAgCgE====#/##########
pd,ar,gl ##########/#aaaRaAaG####/!aaaaGaA####/#gE=aaOaT####/#gY=aaaapp#/#gEgUg=a#ppA#/#g@gg==#pPpB#/#gMgTgggpEpE=#/##########
lr,al,gl ###########/#aEaTa@aallGlR##/#aTaa==#llA##/#aAaa=g#lllL#/#aP=gBgggllElE!/#==ggg#lll#/#=gAgLgEggllBlN#/###########
pu,lu,gr ###########/###=pEpVpIpJppP#/#lElHlTpppPppp@#/#llI#==pEppp#/#lllPggpPppp#/#ll#gg==pp#/#ll#gggL==p#/#=l#gggAgE==#/##!########
pd,lu,gu ###########/#pppppY#####/#pppp=#####/!ppGpLpBlWllSlAlW#/#ppU=g@=llllD#/#pTpM=g==lllT#/#=gOgEggAgMlll#/#=ggggg===#/###########
pu,ld,au ##########/####aDaNaEaMa#/####aIaa@a=#/####aMaaE==#/####aS#a=l#/#ppEpRp=lWll#/#ppp==lEllA#/#pppllYlDlAlY#/######!###
pr,ll,gu ###########/#ggAgOggEg####/!ggOggg=####/##g#g######/#ppBpOpGpE==lEl#/#pppDp@pOlNlll#/#ppSpA==lLlIl=#/###########
ku,al,gl ###########/#kEkMkSkTaOaOaRaa#/!kkkUkM==aPaCa#/#kkk===aOaa#/#kkk=gIgRgSaa#/#k=g@gggg==#/#==gWgDgggg=#/#=ggggggg=#/###########
kl,ar,gl ##########/#gg==aaaOaY#/#g@gYgI==aaaG#/#gDgAgTggaaa#/#gOgMgUgg=aaA#/#gL#gO###kD=#/#kTkkkkkk=#/#kDkIkkkkkk#/######!###
kd,ad,gl ###########/#=aaaaaaaa#/#==aBaaIaaa=#/######a#a=#/#gOgFgFggggkk#/#gGgUgJgEg==kk#/#gAggg==kkk#/#gNgRgUgkkkRk@kS#/####!######
pr,ll,ad ###########/#aaaaDaaaaa#/!aEaaYaAaLaEaRaa#/#lF=######aI#/#llppppPpEpPp@#/#lPl==ppppp#/#llllppppE=#/#lWlll==p==#/###########
pl,kr,gd ###########/#kW==pWppppp#/#kkYkApWpApIpLpp#/#kkB#=pGpppp!/#kkE#ggpppp#/#kkkgNgE==pAp#/#=k#gEgKg==p#/#==#gPg@gAg==#/###########
ku,lu,gl ###########/#lIlY#kEkVkRkEkN=#/!lClAlkEk@kk==#/#ll#kYkk==gT#/#ll#kLkk=gg#/#ll#kS=gUggg#/#ll#==gMgg=#/#lllYgggg==#/###########
lr,au,gr ########!##/#=aEaaTaAaR#lElE#/#==aa@aaCaUllL#/#g==aIaa#llS#/#gggNaOaaaSllI#/#ggg==a#lP=#/#gggOgO==#==#/###########
kl,al,gu ##########/###a@aNaaaa#/###aAaaaa=#/#aBaNaSaaaa=#/##aDaK##=kEk#/!gTgAgEg==kAk#/#gRggG==kLkk#/#gggkkkkk#/##########
ld,ad,gr ###########/#gggH#=aLaaa#/#ggTgO#==aaaR!/#gggE#l=aaTaA#/#gggglEllI=aM#/#gggA#lYll@==#/#ggBgE#lRlAlMl=#/###########
pu,ll,gu #########/#gOgUgDp@pEpRpA#/#gLgF#ppppR#/#gIgO#lL=ppE#/#ggTgGl==p#/#gggll==#/#gg#lElOl=#/#gg#lTll=#/#!#######
pl,lr,au ###########/####=aFaLaAaGaE#/####==aaaaA#/#########a!/#pSpplllllSlE#/#pEpppllllDlT#/#pppp==llAlS#/#pOpGppp==ll@#/###########
pr,kd,ad ##########/#=aaaaaa=#/#==aaaaaL=#/###aPa#=pEpD#/#kk@kEkGkpppE#/#kPkRkY==ppEpN#/#kIkT==pppWpT#/######!###
pr,ad,gd ###########/####ggaaa=#/####g#aa==#/####g#aaK###/#ggggW#pOpIpEpA#/#=gGggO#ppTpApR#/#==g@gTgRppppM!/###########
pu,lr,gr ###########/##pCpFpLpEpE#llD#/##pSpp@ppKpOllS#/##pppppplIlN#/#ggpppp#llO#/#gg==pp#llO#/#gggE==p#llP#/#gggg==#llS#/########!##
kd,lr,ar ###########/#kk==aaaMaLaN#/#kkk==aaAa@aO#/#kkkkOkEaaaDaT#/#kk#####aI##/!lllllRlElNlN=#/#lllllPlSlA==#/###########
ku,al,gd ###########/###ggIaDaaaa#/###g#aTaaa=#/###gD#aD#####/#gggLgkkNkOkTkE!/#gOggOg@kkAkkk#/#=gSgT#kkMkk=#/#==gB#kkk==#/###########
pu,kr,al ####!#####/#kk#aIaBa###/#kkk@aLaAa###/#kk#aLaa==#/#kkA#aAaapIpL#/#kIkE#a==pOp#/#kk#==pApp#/#kkkDpEpLppp#/##########
pu,ll,al ###########/#aPaaaa#####/#aAaLaTa=#####/#aRaEa==#####/#aSaI==pUpWlll#/#aEa=p@ppAlll#/#=ppLpLp#lFll#/#=pppp#lTlWl#/#######!###
pr,ad,gr ##########/###=aaaaa#/###==aaaMa@#/#ggI#=aAaaTaO#/#gg#pEpKaAaHaG#/#gg#pppY=aE#/#gggpNpApM==#/#gggpppTpH=#/######!###
kd,ld,ar ##########/###==aaaaE#/###llaaaUaM!/#lll#k=aaO#/#lll#k==aW#/#lRlll@kkE==#/#lElAlRlSkkLk=#/#lYlOlN#kkAkU=#/##########
pd,lr,gd ##########/#=gSggg####/#==ggg####/#ppggDgS####/#pp====llM#/#p@pEpNpOlllNlE#/#pGpApRpM==llW#/#######!##
lu,ar,gd ##########/#aaaaCaRlAlTlE#/#aaaD==#lEl#/#aaagg#lSl#/#aS==gPgIgll#/#==ggUgEg@ll#/#=gLgEgSgT#ll#/#######!##
pu,au,gl ###########/#aUaRaNa=#####/#aaWa==gLgpPp#/#aa==gLg#pAp#/#aa=gDgOg#pLp#/#=gGgggg#pp#/#=gEg@ggggpp#/#=gLgIggg#pp#/########!##
ll,ad,gr ##########/##aaaEa####/#=aYaaOaEaaRa#/#gg@=####a#/#ggR==lSlHll#/#ggIgB==lEll#/#ggMgNgWgOlWll#/######!###
pr,kr,al ###########/#aIaTaSa######/#=aCaAa######/#==aWaE######/#pE==aZaa#kk#/#pppSaAaUaakkG!/#ppppRaLa#kk#/#pppWp@==#kI=#/###########
kl,au,gu ###########/#=aFaOaEaSaaaRa@#/#=aAaaaNaaaa#/#kk=#a###a#/#kk==ggOgOgKg!/#kKkk=gggNgg#/#kAkkkkgggg#/#kYkRkRkk==gg#/###########
kr,ld,gr ##########/###gggB==l#/#ggggLgA=ll#/#ggg=llll#/#ggE==llll#/##gD##lG#l@##/#kkkkAkDkOkPkC!/#kkkkkkEkYkA#/##########
pd,ku,gr ###########/####ggggMgL##/####ggggg@##/####gG###g##/#kAkkGkA=pppp#/#kAkkUkR==pEpRp!/#kkkTkBkkEpMpUpE#/#kkkkkk===#/###########
pr,kl,ad ###########/##aBaaaaaaaS#/##=aaAaAaaHa=#/#kA=a####a##/#kPkkpp@pKpLpApW#/!kTkIkA==pppApT#/#kRkkk==ppB=#/###########
ld,al,gu ##########/##l#aUaLaa=#/##l#a@aOa==#/##l#aWaOaN=gK#/#lllIa=gPgAgY#/#llN#a=ggLgE#/#lElElggWggg#/#lL==ggggg#/######!###
pu,kd,gu ##########/#kkkkPkTggE##/#kkDkkA=#gL##/#kUkT=pBpIpBgI##/#kR==pTp#gVg#/#==pp@ppLgg#/#=pppp#gg#/#######!##
ll,ad,gu ##########/#aaaaaTaa##/#=a@aaaAaOa##/##aEa###aL##/!lFlRlRl==gEgT#/#lHlEllgYgGgIgD#/#lCllggggg#/#===ggggg#/##########
pd,kr,ld #########/####kkLkAkG!/####kkkIkI#/#==#k##k#/#p==l@llTl#/#pp==llIl#/#pNppplOlLlR#/#=ppSpH==lG#/#########
pr,kd,ll ###########/##kkkk#lll#/##kkHkk#lFll#/#=kkOkCk#lAlSlA#/#ppA=k@kkDlll#/#pp==kDkRlAlBl#/#ppOpL==#lll#/#=ppppBlElDl=#/#######!###
kl,lu,gd ###########/###ggggg###/###=gggg###/###=gP##gC###/#kFkUkRkM=lGlUlTl#/#kFk@kDkAkllZlEl!/#kOkNkkk==l=#/###########
kr,au,gr ###########/#ggA#aSaa@aY==#/#gggTaAaaYaOkKkE#/#ggR#aTaa=kkG#/#ggga=kkkEkU!/#gg#==kkAkMkB#/###########
pd,ku,ld ##########/#kUkL#=llll#/#kkE#==lWllT#/#kkE#p==ll@#/#kkR#pp=llH#/#kkkLpppplS#/#kkkppFppRpE!/#=k#pYpRpOpGpE#/##########
pu,kd,lr ########!##/#pNpOpTppI==kk#/#pEp@pppCkkkk#/#ppp==kkkLk#/#ppp==kkkTk#/#p=llI=kNkEkVkE#/#==llllI=kCkE#/#=lllllT==kG#/###########
pd,kd,ll ###########/#lPlll==kkk#/#lMlSllkBkAkNkk#/#lAlEl=###kMk!/#l=ppppppUp#/#==pTpp@pSpSpIpT#/###########
pu,lr,gd #########/#ggggPggg#/#=ggBgIgGgLg#/#=gR####gA#/#ll@pNpGpUpSpH!/#ll==pSppE#/#llllpEppT#/#lllIlY==p#/#########
pl,kr,ar ###########/####aaaaa=#/####aaaAaN==#/####a@##aG###/#kkkkkApApGpp!/#kkNkSkYpApPppp#/#kkT==pBpApNpp#/#k==pIpCpEppp#/###########
kr,ll,gd ###########/#kkTkHkE######/#kkkU==lAlll#/#kkkHlHl@lNlll#/#kC=g###lTl##/#==gggggOgg#/#=gEgGggDgUgOgRgP#/###!#######
pu,ll,gl #########/#gNg@gggg##/#gUggggg##/#gTgO###gR##/!lSlYlDl=ppS#/#lGlAlS==pp#/#=lN==ppp#/#==ppBpp=#/#########
ku,lu,al ###########/####aIaaa==#/####aAaEa==l@#/####aaalNlOlW#/#kSkOkDa==lOlClO#/#kkW#==lAlllO#/#kkE==lLllll#/#kklSllllll#/##!########
pu,ad,gl ###########/####aaaa==#/#==aaaaSa@pp#/#g==aaHaEpWpp#/#gOgA=aA==pHpp#/#gMgUgSgK=pSppp#/#gEggg==ppp#/#=gMgIgggpp=#/########!##
pd,kl,ld ###########/#ll==kRkGkkk#/#llllAkkkkk#/#llll@==kOkk#/#lGlAlLlSl==kk#/#lE#####=kWk#/!pTppppppp=#/#=ppDpIpMppp=#/###########
pu,au,gd ##########/#aTa@aPaOaKaEaLaF#/#aOaaDaaaaEaR#/#aDaaaaaa=#/#a###aa###/#ppNpgSgggg!/#ppNp==gUggR#/#pppp==gG=#/##########
pu,kd,al ####!######/####aPaLaaaa#/####aIaCaEaDaEa#/#p@ppHaaaaaa#/#pp###a##aL#/#pp#kkkkkk#/#=ppBkkkEkEkP=#/#==#kSkKkNkI==#/###########
kl,ld,au ##########/#=aSaaYa#kP##/#==aaUaaOkIk#/#l==aBa#kk#/#lOl=aa#kPk#/#lTlHll=#kEk#/#=lElKlE==kEk#/#==l@lEllLk=#/#######!##
ku,ll,gu ###########/###kMkAkTkEkWk##/###kNkkkkH=##/#gGgAg=kkkA=lS#/#gAgg===lLll#/#ggggI==lEll#/#ggggLl@lLlll#/#gg==lTllll#/##!########
pu,lu,gd ##!######/#ppPgPg@ggg#/#ppI==gEggB#/#ppG#=gOggU#/#ppIplGlUgNgS#/#ppSplEl==#/#pp#lRllR=#/#pp#llll#/#########
pr,lr,gd ###!#######/#lllppppGpA##/#llllp@pEpRpRpD#/#llllL==ppBpD#/#=lllAlU==ppA#/####lG##=pp#/#gOggggggg=#/#gBggggEggg=#/###########
ku,au,gl ###########/#aEaYaEaaE#####/#=aaGaa@aWggg#/#==aGaaO#ggg#/#kA=aEaaMaggg#/#kkTk=a#gAgg!/#kkOk==#gPgDg#/#=kkkkRgFggg#/###########
kl,lu,al ######!####/#kTk==aAaWaRaYa#/#k@kGkAkBaaaaa#/#kJkOkBk==aAaa#/#kSkDkkk=aLaa#/#k#k###l=a#/#llPllSlCll==#/#llllllll=#/###########
pd,kl,gu ###########/#=gDgEg@gMgB#kk#/#==ggCgAgS#kRk#/#p==gAgXggBkk#/#pppggg#kk#/#ppppgg#kk#/#pPppRp==#kk#/#pNpOpEpppPkOkk#/###!#######
kd,ld,al ###########/#aIaaaaaa==#/#=aLaLaaaa=l#/##aAa##=lll#/#kkkk@kllllC#/#kkkE==llllU#/#kIkG==llAlPllE#/#kMkIlllDlGlOlD=#/######!####
pl,kr,gu ########!##/#=gEggJggB#kkY#/#=ggg@ggCgkk#/#pGp=ggg#kHkI#/#pEp==gg#kk#/#pKpp=gg#kkA#/#pApppp=#kkL#/#pHpApTpSpApkk=#/###########
kl,lr,gl ##########/#kTkOkkk####/#kRk@kkkllDlE#/#kUkEk==#ll#/#kCk==gT#ll#/#kKk=gg#llE#/#=gBgBgggll!/#=gWgOgWgglD=#/##########
pl,au,gu ###########/#aNa==gAgTgTgPgC#/#aEaaOagggRgMg!/#aaaWa==gAgEg#/###a##==gg#/#p@pIpHppppgg#/#=pYpApYppp==#/###########
pd,kl,ad #######!##/#aaaaaBaaa#/#aaBaaYaRaPa=#/#aE#a###aE=#/#pApppppIkUk#/#pSppp==kSk#/#pEpp==kTk@k#/#pLp==kEkk=#/##########
pu,al,gr ####!######/#==aYaTaSaaaa#/#g==aPaAaaaa#/#ggO=aE####aS#/#gggWgTpIpNppHp#/#gggg@==ppp#/#=ggWgIgG==pp#/###########
lr,al,gl ###########/#aAa@aaaa####/#=aSaSaaa####/##aE###a####/#llElE==gEgRgg#/#llRlPlR=gggg#/#lllllIlO=gg#/#=llllTlAlSgTg#/##!########
pl,ld,gr ###########/##lllll####/##lllllE####/!llllT=pNppp#/#lOllU==pRppp#/#lOl==#pA##pE#/#lZlGgggNgEgDgLg@#/#==ggggggIgE#/###########
pl,ku,ld ####!######/#llllEkWkkUkBk@#/#lll#kkkAkkN#/#lll#p=kkk#/#llAl#pS==kk#/#llEllApppkk#/#llLlElGppp==#/#llKlM#pNppp=#/###########
lr,au,gd #####!#####/#gggaEaCaIaMa=#/#gg#aRaaa==#/#gg#aAaaa=l#/#gg#aaallCl@#/#gggUa==llSlK#/#gLg#==llllO#/#gTgSgllllNlNlI#/###########
ku,ad,gr ###########/####==aaaaC#/#gggFkEkNaaaSa@#/#gg#kkI=aTaEaV#/#ggS#kkPkkE=aN#/#ggN#kkkkE==#/#####!#####
pr,kl,ad ######!###/###=aaRaaa#/###==aSaLaa#/####==aOaaX#/#ppp@kPkaOaaI#/#pp#kk=aaM#/#pp#kKkNkIkL=#/#pEpO#kkkk=#/##########
pl,ku,al ###########/##a@aRaaaa###/##aAaAaaaa###/##aPaWaaa=###/##a###aM=kkC#/!pBpMpLp=kTkSkk#/#pGpUppkkkTkk#/#=pD==kkkIkk#/###########
ku,lr,gd ##########/####kDkAkUkB=#/#ll#kEkEkT==#/#llE#kWkk@=g#/#lllkkggg#/#ll#==gHgSg#/#ll#=ggOgAg#/#lllgFgOgGgUgP#/########!#
ku,ld,ad ###########/#=aaaaaaaa#/#==aaaaaPaaO#/#l=a##aR####/#lllkSkkNkAkPk@#/#lHll==kkkk#/#lElllS==kkk#/#=lPlLlUlGlkk=#/###!#######
pu,ar,gl ##########/####aaaaN##/####aaLaT=##/####a#aL=g#/#pApHpAp=gOgg#/!pIpTpp=gDgg#/#pLpN=gOgDggg#/#===g@gIgg=#/##########
pu,ll,gd #########/#pBpBpEp==##/#p@pAppgg##/#ppG=l#g##/#p==lO#gg#/#p=lAlRlggE#/#lClUlPllgAgG#/#lWlLll#gY=#/######!##
pd,kr,gr ###########/#kkkkkkgg@gD#/#kkkkS==gggO#/#kkOkS==ggOgWgN#/#kkM==##gTgP##/#kkpApppppp!/#==pEpEpWppSpBp#/###########
pd,kr,lu ###########/#kkkkkkIk@kE=#/#=kkkkkIkT==#/##kL####kT=p#/#llElTllOlppp#/#llIll==pppO#/#=ll==pTpApNpD#/#######!###
pr,kl,ll ###########/#kB==lElllll#/#kIkN==lYllll#/#kNkk==lOlNll#/#kNkOkDkOkllll#/###kOk#==ll#/!pppppBpIpKl@l#/#=pppppEpH==#/###########
pu,kr,au ###########/#aDaLaaOaEaaaE##/#aIaaaaaaaLa@#/#aN####a##aH#/#pGpApG==kkkk#/#pppNp==kkkA#/#pppppUpkkk#/#pppppp==kL#/#########!#
pl,ku,al ###########/#aPaaa######/#aAa@aOaaaa==#/#aXaA####aP=p#/!kEkTkUkTk=pUpp#/#kkkYk==pNpEp#/#kkkkppppp#/###########
pu,kr,lr ###########/#kkkkIkOkNkS###/#kkkkTkAkP=###/#kkE###kE=###/#llllYl@pGpEpPp!/#llUlC==pppHp#/#=lC==pppp=#/###########
pu,kd,gr ##########/#kkkkkEpNpVpS#/#kkkG=#pLpYpN#/#kk==#pYppA#/#k@kEgggpppP#/#==gg#pppY#/#=ggOgA#ppp#/#=ggg#ppp#/######!###
pd,kr,al ##!######/#aDaYaEaaaa#/#=aPaUaTaaa#/#=a##a###/#ppkkkk@kS#/#pGp==kGkOkL#/#pOpp==kkI#/#pLppHppTkEkA#/#########
pr,lr,al ###########/#==aCaaaaaa#/#lS=aUaEaaaaa#/#lAlOlD=####a#/#lllG==ppppS#/#llllMlApDpApMp@#/#lllWlAlL==pp#/#!#########
pr,kd,ad ########!##/#aaaaaPaaaaE#/#aaaaAaGaOaBaaN#/##a#####a##/#kNkkkk==pCpL#/#kUkDkkkppp@pA#/#=kWkEkTpppppG#/#====ppppI=#/###########
pd,ll,gu #########/#lPlll#pp#/#l@lll#pp#/#lSlUlllppE#/#lU##lG#ppH#/!ggEgBgO#pTpS#/#=gBgIgNgpP=#/#==gGg#==#/#########
kd,lr,al ##########/####aOa==##/#aSaaaall@lT#/#aAaAa==llGlE#/#=aalllllN#/##aE####llS#/#kkkkkBkkkO!/#kSkSkAkRkBkk=#/##########
pu,kd,lu ###########/!lLlRlppUpFpGp@pO#/#llA#=pppEpOpR#/#llM#kk=ppp#/#lllkk==pp#/#lllkkk==p#/#ll#kkHkk==#/#=l#kOkHkMkk=#/###########
pu,ar,gu ##!#######/#aaaaaN==pA#/#aaaOaEaVpOpRpG#/#aaYaLaS=pMpGp#/#aa=gD=ppOp#/#aagLg@==pp#/#==ggggpp#/#=gTgggg==#/##########
pd,ar,gl ##########/##aaaa####/#aaaaaIaU==#/#aD####a@=gH#/#pppGpIpDgIgDg#/#pMppR==gNgg#/#pYp==gLgNgg#/##!#######
pu,ku,ld ###########/#lllllllll#/#llllllll=#/#l@lllTlElPlR==#/#lR#####lP###/#kAkNkYkpApEpLpCpO!/#kkkB#ppYpp=#/#kkk#ppp==#/###########
pd,kr,au ###########/#aRaMaUaM==#kk#/#aaGaappTpkk#/#aa=pppU#kLkU#/#a==pUppGp@kkN#/#==ppTpOpY#kY=#/########!##
pl,lu,gd ########!##/##==pHpIpSppp#/#gggRpUpMpppp#/#gg#=pBpppp#/#gg#lSl@=pOpp#/#gg#lGlHlEpMpp#/#gAgC#lIll==p#/#gAgJgllll==#/###########
kr,al,gd ###########/####a@aJaaaa#/#==aLaOaAaFaTaa#/#g==aNaRaUaa=#/#gRg=aE#aN####/!gSggg=kkkkE#/#=ggMgUgGkkkkT#/###########
pl,ku,ad ###########/##=aCaaaa==#/##==aaIaO==p#/##kCkHaAaSaEpWpHpO#/#kTkk===pTpOpN#/#kIkkk@pApppp#/#kk==pGpppp#/########!##
ku,ld,ad ###########/###==aaaaa#/#kkOkY==aaaa#/#kkk@kIkaSaaa#/###kFk#=aTaUaH#/!llTlSllAllE=aE#/#=lElDllOlOlP==#/###########
pd,ld,gl ##########/##p#=llll#/#ppS#==lll#/#ppCpUgPglHll#/#p@pO#gPg=llE#/#pWpOpDgAgEgMg=#/#pDpW#gPggg=#/####!#####
pd,al,gu #######!###/#pp==aTaPaIaNa#/#ppppRaAaaaa#/#ppp#g@=aRaTa#/#ppp#gB==aa#/#pNppSpggI==a#/#pOppI#ggg==#/#pWpApS#ggggO=#/###########
pu,lu,ar #####!####/###pT#aaaaA#/#pGpApL#aaaS=#/#pp@pYpaaaI=#/#ppTpHpaT=lLlS#/#ppNp#aI=lTl#/#ppp#llll#/#=pppPlll=#/##########
pu,ll,au #######!###/#aBaUaSa@aSaOlll#/#aCaaaT==#lYl#/#aaaa=pE#lSl#/#aa=ppApT#lEl#/#a==ppppNlWl#/#==pIppp#lEl#/###########
pl,ad,gu ###########/#aaaOa==pPpp#/#aIaaOaSpppp=#/#=aG==pDpp==#/##a@####pB###/#ggMgAgTgGgAgIgg!/#ggggggEgNgg#/###########
pd,al,gr ###########/#p==aOaGaaaa#/#pppHaaaaaa#/#pppG==aDaWaa#/#ppEp@ppCaUaaa#/#p####gE=aa#/#ggggGgNgU==aW#/#ggggggDgH==#/######!####
kl,ll,gu ##########/##kPk@kPkkk##/##kEkkkk=##/##kk######/!lXllll==gE#/#lIlGlAlBlggEgE#/#lMlTl=ggggS#/#=l==gggg#/##########
kl,lr,au ###########/###aOa@aRaAkPk##/###aaCaOaDkOk##/###aaTaN#kPk##/#llaaa#kNkk#/#lllaa#kkk#/#lllO==#kk=#/#=lllAlHkAk==#/#######!###
kd,ld,gr ###########/###ggggggU##/#=ggggggOgPgT#/#=ggggggggA#/#kkgggggggB#/#kk==#g#g##/#kEkMkO==llll#/#=k@kSkkNlOlOllS#/######!####
ku,ld,au ###########/#kBkIkBkDkDaOaa@aC#/#kAkkkR#aaaN=#/#kPkkk#aaa=#/#kkkkka=ll#/#kkkk#a=ll#/#kkkkkSllllI#/#kkk==lNlAlP=#/##!########
pd,ku,au ##########/###aEaBaBa@a=#/###aaaaO==#/####a#aR=kO#/#ppppCpkkOkW!/#pRpYpE==kkTkN#/#pHpN==kEkkk#/#===kkkk=#/##########
pu,kr,gr ##########/####kkkOkG##/!pTpIpRkkAkPkKk@#/#pUp#==kkUkS#/#pGp#ggkTkAkM#/#pTppgg==k#/#pp#gggP==#/#pp#ggggE=#/##########
ll,ar,gd ###########/#aa==gggg##/#aaTa@==gGgg##/#aaIaLaIaOgKggg#/##aaI##=ggg#/!lTlMlElElLlMl=g#/#=lAlSlDlll==#/###########
pr,ku,gr ##!#######/#ggkYkkWkEkYk@#/#gLgA==kWkEkkY#/#ggHgB==kLkk#/#=ggggkkk#/##g###=kk#/#=pppppEpN=#/#==ppppBpI=#/##########
ld,al,gr #########/#aRaRaaaggH#/#aAaa==gPgI#/#aTa==gg@gM#/#aE==ggg=#/#a=#gT#gO##/#lNllllll!/#lVlIlElllWl#/#########
kr,au,gl #####!####/#=aaEaEaaO=##/#==aIaa==##/###a#a####/#kEkOkH#gAggg#/#kkk@kOgLgOgWg#/#kkk#gBgOgGg#/##########
ll,al,gd ###!#######/#=aPaMaIaaaaa#/#==aAaTaaaa=#/###a###a###/#ggggg#lAlTl#/#gggWgggOlHlMl#/#ggNgOgg@#lll#/#=gCgNgWgO#ll=#/###########
pr,kd,lu ###########/#ppppppEpGp@##/#pppppppNpG##/#pW####p#p##/#lAlO==kkkkk!/#lSlElYlkCkUkkk#/#llll==kEkEk#/#lllllI==kK=#/###########
kr,lu,ar #########/#k==aaaCa@#/#kkkaaSaAaG#/#kkBkS==aNaL#/#=kkk==aA#/###k###aL#/!llEllRlBlOl#/#=lllClNl=#/#########
kl,ar,gu ###########/#aaaaaaaNaEaW#/#aaaaaaaOaNaS#/#=aaaaaaaDaT#/##aO######aI#/#gg@ggEgMgkkk#/#gggg==kAkYk#/#=gg==kEkXkk#/#######!###
pd,ku,au ###########/#aAaaDaNaA#####/#aAaaIaa#####/###aO#######/#kSkBkkB==ppp#/!kkk==ppppE#/#kkkpppIpLpSp@#/#k==pppKpCpApR#/###########
kd,ar,gr ###########/#aaaaO==####/#aaa==k####/#aaakkkk@gg#/#a==kkDk#ggS#/#==kkUkOkkgg#/#=kkHkIkTkS#gPgM#/#=kHkCkHkEkW#gg#/#########!#
pr,al,gr ###########/#=aGaEaaa####/#==aLaSaa####/#ppTa@aAaa####/#pp==#a####/!ppppTgAgEgTgUgM#/#ppppA==ggg#/#ppEpNpBpC==gg#/###########
ku,ll,al #########!#/#aOaa==kTkFkAkD#/#aEaSaaakkWkOk#/##aa##==kPk#/#=lLl@llllkk#/#==lWlAlLlLl==#/###########
ku,ll,gu ##########/##lTllllll#/##=lPlIlPlll#/##=lI####lE#/#kTkOkP=gEgZgOgO#/!kYkAkkSggg@g#/#kkEkkk=gg#/#kkkkk===#/##########
kr,ld,ar #######!###/####aaaaaaT#/####aaaOaRaB=#/####aaaaaE=#/#kkkaaEaOaMlWl#/#kk#aaO=llOl#/#kAkP#aP==llBlW#/#kkM#==lll@=#/###########
pu,ld,gu ###########/#ggTgNgOgDp@pCpY##/#=ggYgA#pPpEpA##/#=gggR#pOppGpO#/#ll=ggTpppp#/#ll==#pppp#/#lll==pppp#/#llAllRlpppp#/#####!#####
pr,lu,gu ###########/#==gTgEgWggUgE##/#lDlIg@ggggg##/#lElT==##g###/!lWlSlE==ppppE#/#llllIlpppp#/#llllYl==ppE#/#=llllllppO#/###########
ll,al,gd ########!##/####aPaOaOll##/#aaaa==#ll#/#aHaa==g#ll#/#aUaRa=ggL#lLl#/#aHagggWgU#lEl#/#==ggOgEg@gEl=#/###########
ku,al,gr #########/##aEaEaaa##/##aTaaaa##/######aL##/#g==kkPkEkR#/#gPgS=kkEkk#/#ggggUk@kk#/#gDgUgDgB===#/##!######
lu,ad,gu ##########/###aaaaa@a#/###=aaaUaAaE#/####aE##aE##/#gDgPgIgLgLlOlWlD!/#gDggEg=lWll#/#gg=llTll=#/#g==lll==#/##########
lu,al,gr ###########/####aNaLaaa##/#a@aSaEaAaTaaaa#/#aC######aN##/!ggggOgD==lAlD#/#=ggg==lMllP#/#==ggBlOlLlll#/###########
pu,ld,ad ###########/#aaaaaG==ll#/!aaaaA==lll#/#aHaa==lLlll#/#aAaEaYlDllBl@lOl#/#aB=pA###lO###/#==ppppTpPp=#/#=pOppppp==#/###########
kr,ad,gd ###########/#aaaRaaaaaa#/#aaHaYaaGaIaa=#/#a######aE##/#gPg@ggggFkkXkN!/#gEgHgg==kkAkT#/#gPgEgA==kkkA=#/###########
ku,ad,gu ##########/#aaaaa==gA#/#aaaa==gAgL#/#aaaagPgUgTg#/#aAaa@==gCgg#/#aUaDkAkD==gg#/#=kYkOkLkkKgg!/#=kkkOkk==#/##########
pu,ll,gu ##!########/#pGpDpUpEpFggEgMgO#/#ppNpS==ggNgg#/#ppUpB===ggg#/#ppDlAlllggg#/#==lNlHll==g#/#=lTl@llll==#/###########
kd,ll,gl ##!########/#kkkk######/#kkkkP######/#kBkOkGkOgDggll#/#kOkE=gLgg#lGlS#/#kH==gGgg#lNl#/#==gTg@gggll#/#=gOgNgEgg#l=#/###########
kl,ar,gd ########!##/#g==aaaaaSaA#/#gggaaaaaa#/#gggIgT=aaaGaP#/#gggNgA==aaAaS#/##g###==aNaA#/#kAk@kGkkkkaa#/#kFkOkEkkkk==#/###########
pl,lu,al #####!#####/#lYlH#aDaaa==#/#lllGaUaNaR==p#/#ll#aOaDaE=pp#/#ll#aWaLpOpFp@p#/#=l#==pppp#/###########
pl,lu,gu ###########/##p==llBlOll#/##pJpSpllOlGll#/#ppp#==lAll#/#p@pppgCgOlNll!/#pTpppgSggll#/#pVpApT#ggg==#/#=pp#gggg=#/###########
kr,lu,ad ###########/#==aaSaMa#lB##/#k==a@aUaal##/#kkWkAaYaMaAaRllG#/#kkkT==aE#ll#/#kkkEkO==#ll#/########!##
pu,kl,ad ##########/#aaaa==kk#/#aaaO==kPkk#/!aNaEaDkPk@kCkk#/#aI=pA#kN##k#/#==ppEpNpOpEp#/#=pDppDpppOp#/##########
pu,ar,gl ##########/#aaaaTaApS###/#aaTaUaG#pPpOpS#/#gI=aa#pApPp#/#gTgaOaE#ppp#/#gg==#ppp#/#gSgg=#pp=#/#g@gNgggp==#/######!###
