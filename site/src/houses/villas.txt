pd,kd,lu,gl ############/####ppppppNp#/####p@pUpAppApWp#/####pL##p##pE#/#g==kHkkkklIlW#/#gFg==kEkkM#llA#/#gAgg==kXkI#llR#/#gXggggkTkDkTll#/#########!##
kr,ll,al,gu ###########/#aYaOaWaLallll#/#aEaLa==#lDll#/#aPa@aCgBgOgIlLll#/#aaggUgN#lA###/#==ggMgIgkkkP!/#=gggg#kkk#/#gOgggg#kkOkA#/#ggggg#kk=#/###########
pu,kr,ar,gu ###########/#kNkG#aaaaaLaY#/#kkkaaaWaMaAaA#/#kk#aG####aY!/#kkN#gA=ppJpUpG#/#kk#gS==p@pp#/#kk#gPgSgppp#/#=kkgTgIg==p#/#==#ggXgg==#/###########
kr,ll,au,gd ############/#aNaOaW#gggggg#/#aHaCaaggTgggg#/#aaYa#ggLgggLg#/##a##g####g#/#lDlIlTll==kkDkT#/#llll==kkkkF#/#l@lNllkkkkkAkO#/#=lA==kkkkkB=#/#######!####
pr,ll,al,gu ############/#gDgBgggMaOaWaaa#/#gEgg=#aEa@aNaa#/#gg==#aTaaaa#/#ggpRpI##aOaL###/#==pp#lElSlll#/#=pppS#lYlOlll#/#=pppCpAlRlPlll#/#######!####
pu,kl,ar,gu ##########/###kkk#aa@#/###kHkk#aGaY#/###kOkPkkaa#/#kBkCkkk#aOaO#/#kI###k##aO#/#gGgRgpppBpUpD!/#ggg==pDpYp#/#=ggg==p=#/##########
pr,lu,ar,gr ###########/#aOaE#lPlDl####/#aaalIlOl####/#aa#lDlGllRlI=#/#aaallSll==#/#a###l@#####/#pp==gggBgDgY!/#ppp==gggOgV#/#ppppMpAgCgIgG=#/###########
pu,ld,ad,gl ############/###aa#llllS##/#=aaTa#lDlllLl#/#=aaEa#lIlGllAl#/#gEgL=aalBl@llPl#/#gMg=a##lAlU###/#gUggg=pDpQpWpAp!/#gggggppEpp=#/############
kr,lr,ad,gl ############/####==aaaa##/####g@gaOaaa##/####gRg==aa##/#kkMkDgIgg==aa#/#kkN#gBgIgFg=aUaC#/#kk#gg###lD=#/#kkklllVlElSlE=#/#=k#llllllNlE!/############
pr,kr,ar,gl ###########/#==aaaaE####/#ggaaaaR####/#gGg==#aI####/!ggggppSpUpSpE#/#gCgg==pppApC#/#g=kkkAkApRpIpA#/#==kkkk@kJ=p#/#=kkAkRkOkMkA==#/###########
pl,lu,ad,gr ############/#aaa#lPlPllGl=#/#aAaa#l@lRll==#/#=aSaallYl==g#/###a#ll==ggW#/#pEpppll=ggAgW#/#pUpp#lgggggO#/#pRpNp#gggggYgB#/#pNpEppgggBgIgN=#/#########!##
kd,ld,ad,gu ############/#aCaaalSlTlll##/#aAaaa==lll##/#aDaaaaO==ll##/###aAaI##=llAl#/#gMgOgTgH#kkkBl@l#/#=ggEggkkAkWkL=#/#==gg#kkTkAkH=#/######!#####
pr,ku,lu,gl #######!####/####pppLpP####/####ppppE####/#lLlHppPpRpEpAgDgg#/#lOlB==ppD=gOgCg#/#lll==kI=gRgg#/#lll==kS=gTgg#/#=l==kkAkHk=g@#/#==kkkkkk==#/############
pd,kr,ll,gd ############/#==lIlllll###/#kkWlIlGllll###/#kkA=lEllll###/#kkGkAkL=#l####/#kkkkkggggg#/##kk##=g@ggNg#/!pNppppppP=gEgA#/#=pFppOpppE==gE#/############
pl,ku,ar,gl ##########/#gRgJgg#aaaI#/#gYgAgg#aaaA#/#gTggg#aaa#/#gSgYgAgLgaaTaW#/####gM###a#/#kAkCk@kkOpPpp#/#kkk==pEpWp#/#=k==pRpTp=#/######!###
ku,lr,ar,gu ############/####aaaG#kDkAkM#/#llN#aaaaRkOkUkP#/#llR#aa=#kIkk#/#lllaN==#kPkk#/#ll#aE=gB#kkk#/#llT=gTgOgG#kkk#/#llgAgCgg#kkk#/#==ggggg@kkk#/########!###
pr,kr,lu,gl ############/#gRgg#==ppppL#/#g@gggk=ppppA#/#gDgg#kkk=ppY#/#gRgg#kkk==p#/#gAgg#kkkkB=pH#/#gB###kUkC###lE#/#llSlIlllElLlFll!/#=llllllRlll#/############
pr,lu,al,gu #########!##/#aAaAaaaaa#ppA#/#aEaSaLaEaaaappU#/#aY#aA###aA#pp#/#lKllXlO==gW#pp#/#l@ll==gRggppD#/#lll=gSgSg#ppO#/#l=ggggg#ppG#/#==ggggggpE=#/############
pd,kd,ad,gu ############/###aEaaSaaaa=#/###=aaBaaOa==#/####aM###aa##/#gEgDgAgAgAkkkk@=#/#ggPgAgL#kkkI==#/#ggAgSgP#k#####/#gggKg#pPpppp!/#=ggggpTpSpHp=#/############
pu,ld,al,gu ######!#####/##ggLgOgTaTaEa###/##ggAg@gIaRaa###/#gggGg#aUaa==#/#=ggg#aCaMaR=l#/####g##=lllT#/#ppSpLppOpllPllU#/#pppp==llWlElH#/############
pr,lu,ar,gd ############/#gggggg==aa#/#ggggggaaaYa@#/#ggggC==#aaa#/#gDggG==lI###aR#/#gIgW==llE#ppp#/#gAgE=lHlllpSpMpE#/#=lBlOlPlllppEpV#/#=lllll#ppGpS#/##########!#
pu,kr,lu,al ############/###==aDaAaYaHaa#/###p==aRaUaaa#/#pMpppApIaRaaaa#/#ppppp==a@aa#/###p######aE#/#kkkkkO==lAlXl!/#kkkkO==lAlLlLl#/#kkkklOlUlTlll#/############
pu,ku,ad,gd ####!#######/####aaaSaR==##/####aaaA==pE##/#gg#aaYaWpApPpMpI#/#gggUaBaI==pppS#/#gg#=kFkOkPppp#/#ggI==k@kkkpp#/#ggIkBkkkkk==#/#==kkkkkkkN=#/############
pd,ld,ad,gu ######!#####/#aaaaall#gE##/#aaaH=#ll#gRgL#/#aaE==#lLl#ggO#/#aD==p#lAl#gg#/#a@=pp#lIlWlgg#/#pBppppAlLlElgg#/#=pNpUpT#lSlM#gg#/############
kd,ll,ad,gr ###########/#kk#aaaaaa#/#kkkWaEaNaaTa@a#/#kk###a##aT#/#kkkPlClll=gT#/#kkA#lAlll=g#/#kBkOkGlRllgggO#/#kSkO#l=gggg#/#kEkG#==ggDgN=#/##!########
pd,kr,al,gd ##########/##aEa#p####/#a@aAa#pppp#/#aDaaapWpp=#/#a###pO#p=#/#kkMkHkOkB=gg#/#kkkkkE=gTg#/#kkDkO=gggOg#/#kFkN==ggBgE=#/#!########
pd,kl,ad,gd ##!#########/#kkaWaAaaa####/#kk==aaaaa=#/#kLk#=aS#aa###/#kIkLkppZ=ggAgg#/#kAk#ppV=gTgTgg#/#kk#ppIppA=gg#/#=kkpEpApOpDp@gAgW#/############
ku,lr,ar,gu ############/#aaaaaPaOgOgLgSgS#/#=aaaaE#gGgOgEg!/#==aaaaSgIggOg#/#k=aaaP#gggg#/#kkk=aT##gg##/#kkk==#llllK#/#=kkkE=#llllL#/#==kkkkllLl@lI#/############
pr,lu,al,gu ######!#####/##g@gTggEaEaTaYaa#/#gWgAgSg#aRaOaWaa#/#gggg#aFaRaaa#/##g####aM##a#/#lLllDlllllpp#/#lRllllll=pSpI#/#=llll=ppppL#/#==ll==ppppK#/############
pl,ld,ad,gr ###########/###aaa#ppp#/###aaaKaNppp#/#llaaaE#pp=#/#lllaAaN#pp=#/#lllM==#=ggE#/#llUlGl===ggP#/#lLlRlIllggGgDg@#/#lGlIlG==ggYgAgW#/##!########
pl,kr,lu,ar ###########/#aaaaa#lPlSl#/#=aaaa#lOll#/#==aaaKaAlOll#/#kU=a#aO##l##/#kkPk@pKpIpTppp#/#kkkE==pEppp#/#kkkHkH==pOpOp#/#kkkkkI==pDpW#/#########!#
pr,kd,lr,au #######!###/#kk#llElAaPaSaW#/#kkkllF#aAaAa#/#kk#llI#aRaa#/#kk#llW#a###/#kk#llT#pppA#/#kEk#lllBpLpOpW#/#=kPkWll@#pp=#/#==#ll#pA==#/###########
pd,kd,ar,gl ############/##aaaaS==kkk#/#aaaaOaI=kkkk#/#aaaakkEkkkk#/#aTaS==kkAkkBkIkF#/##aG##k#kkO###/#g@gEgSgggppLpp!/#gIgTggg#ppBpp#/#gWgggg#pApIpT=#/############
kl,ld,ar,gr ##########/##aaaaall#/##aaEaO==llO#/##aa==lll@#/#aaalMllBlRlO#/#a###lA##lP#/#kFkAkggLgLgEgN#/#kAkk==ggUgT#/#kHkIkMk==ggK#/########!#
pr,kl,au,gd ##########/#gg==aaaSaN#/#ggg==aaaC#/#gggg==aaO#/#gggSgggPaaW#/#gG###g##a#/#kUkSk#pNpApRpO#/#kYkkkppppD#/#=kPk#pUp@pUpB#/###!######
pd,ku,ad,gl ############/#pp==aaaaaa#/#ppppaaaSaaa#/#pppTp=aaUaaa#/##pT#pO#k#a###/#kHk@kCkJkDk#gAgg#/#kkkkAkk#gGgTg#/#=kkkBkkkNgEgTg#/#==kkkkkTgPgg#/########!###
pl,kl,ad,gl ###########/#aaaa==kk##/#aTaUaJa@kTkEkMk##/#aWaS==kCkkk##/#aA###k##k##/!pXpIpLpIp==gg#/#pEpDpOpNpgggg#/#pLpp==gAggg#/###########
pl,kd,lu,ad ############/##kk==aaaa##/#kkOkkkaEaaaa#/#kkEkOkk=aaaa#/#k##k##pO##aP#/#pTpUpNpppp==lA#/#pUpppppplAlNlY!/#pTpHpMppplllEl#/#pPp@pp==llll#/############
pr,kl,ll,gu ###########/####ll#pppE#/####lSl#ppp#/#lTlAlHlWllppMpE#/!ll####pP###/#kAkOkBkkgEgVgAgW#/#kYkkkggggRgE#/#k@kP==ggggg#/#===ggggg=#/###########
pd,kl,lr,gd #####!#####/#kEkkkgggg##/#kkk#ggggg#/#=kk#gFggYgGg#/###k#gNggR=p#/#lllS#gEg==p#/#lllOlOgTg=ppE#/#lll#=pMppOpU#/#llllpDp@pTpUpC#/###########
pr,lr,ar,gl ##########/!llllPlSlPaIaL#/#llElDlOlP#aaW#/#llllAlU#aa#/#lllllElEaSa@#/#l###l##aI#/#pppDgSgggg#/#ppDpE==gOgg#/#=pppO==g=#/##########
pu,ku,lr,gr ############/#kCkOkDkAkkppTp@p#/#kAkkBkG==pppMp#/#kWkk==###p##/#kkk=#lllll!/#k=gggllAlRlElK#/#==ggA#llllAlS#/#=gggglllElLlI#/#=ggg#llllSlD#/############
kr,lu,au,gd ###########/#kkkkO#aaaOa#/#kkkkaOaaaa#/#kkS==##a###/#kkYlAlG#gggg#/#kE=lLl#ggDgg#/!lKlRlAllMgg@gg#/#=llIl#gOgOggT#/#==lRl#gRgOgW=#/###########
pd,ku,ar,gr ############/####aaaa==p#/####aaaSaTpIpp#/#kYk@kYaa==pMpp#/#kOkY#aA==ppEpLp#/#kk#aL###pP#p#/#kk#ggggEgSgUgF!/#=kkPgggggIgTgH#/############
pd,ld,au,gl ############/#aLaAa@aIaE=#####/#=aaaEaE=#####/#==a=gLggggg#/#p=a=gSgPgggg#/#ppIp=##g####/#ppMpS==lOllll#/#pCpApRpIpAlFllllP#/##!#########
pr,ku,al,gr ##########/#aKaLaIa==gEgI#/#aAaAaaggggY#/#aYaB==ggggE#/#a@#####g##/#kEkYkKkkpppS#/#kRkUkEk#pppA#/#kkkk#ppS=#/#kkkk#pE==#/######!###
pd,kd,lr,gd ###########/#kkkk######/#kkOkTkkkkkk#/#k#####k#k#/#lllRlOlGlAl@=p#/#llllllDlY=p#/#llI###=ppp#/!gPgAggYgEppMppS#/#gSgUgB==pApEpY=#/###########
kl,lr,ar,gr ###########/####aaaa###/####aaaaW###/#=##a##aO###/#==lllllRlAlB#/#kkllllAl@lOlL#/#kLk==#l##l#/#kLkNk==gEgPgOgN#/#kSkPkOkkgggUgT#/##!########
kd,lu,ad,gu ###########/#aaa#lY#####/#aUaa#l@lElYlUlM#/#=aaalllIlSlG#/#=aa#llllOl#/#kk=#llllS=#/#kk=###llH##/#kkEkSkAgEggggE!/#kGkUkM#gggg=#/###########
pl,lu,ad,gu ############/#ppppppaaaa#/#pLp@pDpp#aaaa#/#pApWppp#aaaG=#/#pPpppp#aaT==#/#ppppp##aU###/##pG#pE##lFlOllA#/#=ggIgFgTglUlllC#/#==ggg#lNlll#/#######!####
pd,lu,al,gu ############/###ppp#aAaRaa#/#ppppp@aTaHaEaAa!/#pppPpOlP####aB#/#pWp=lMlL#gHgEgWgW#/#pR==lEl#gNgOgg#/#==llllgggg#/#=llll#gggg#/############
pu,ku,lr,gd ###########/#=kkkAkG#lllF#/#==kkSk#llElO#/#gT=kk@kklllX#/#gUggk###lA##/#gOgggppFpEppT!/#gHggBg==ppp#/#gSgFgOgGg==pp#/###########
pd,ku,lr,ar ########!##/#aaaaaaS#lH##/#aaaaaaalTlX#/###a##a#lAlE#/#==pppppVll#/#kO=pOppp#ll#/#k@kLkOpBppEpRlElP#/#kkk==pS#l=#/#kkkkI==#==#/###########
pr,ld,al,gd ######!###/#lllllRaIaSaK#/#llll#aLaa#/#=lTll#aIaTa#/#==llR#a###/#p=llNlOggg#/#pppG=#gggO#/#ppTpE=#gBggL#/#pppTpEpNgIgTg@#/##########
kd,ld,al,gr ###########/#aBaaaallll#/#aIaa==#lll#/#aGaSa=k#llT=#/#a=kkkklS==#/#a=kkk#lU###/#kOkkkkU#gNgEgD!/#k@kkGkkDkggAgD#/#=kLkPkEkG#gggL#/###########
pd,kr,lu,gu #####!######/#pNppppppIlMlElR#/#=ppppYp#lTll#/#=pEpppVp#lll#/#kk@=ppNp#g=l#/#kk=pApEpTpGg==#/#kkWkEkE=pO#ggT=#/#kkkkL==#ggg#/#=kkkkkSgOgg=#/############
kd,ld,ar,gl ###########/#aaaEkUkSkkkk#/#aaa==kSkkk#/#aa=#==kkGk#/#a==#l=kkYk#/#a=g#llSl=k#/#gGgSg#lKlLl==#/#gYggglEl@lYl=#/#gMggglYlRlFlY=#/####!######
pu,kr,lu,al ############/###kRkO#aNaaa=#/###kkN#aIaa==#/###kkk@aPa==lG#/#=kkk#a==lLlO#/##kN###aV=lUlIlT#/#pppTp=llJlElPl!/#pppplllIll=#/############
pl,ku,al,gr ############/#aRaaaaagggg#/#aBa@aPaa#ggg=#/#aA###aT###gT##/!pGp==kkRkEkNkIkL#/#pWpOpUpkkkCkEkk#/#=pRpUpY==kkkk#/############
pr,ld,al,gl ############/##aPaa#######/##aaa#######/#==aa#llllY=#/#pG=aaallTl==#/#pppA=#lXlElBgHg#/#ppppPlRl@=gAgUg#/#ppMpUpB#==gTgHg#/#=ppp#=gSgg=#/###!########
pr,kd,ad,gu ############/#aaaaaLkkkkk#/#aaNaa#=kkkk#/#aaLaaO#==kkk#/#a@####ppPkAkk#/#gMgWgOgWgpp==kE#/#gggg#pppA=kE#/#gggggppRpOpOpM#/#gggg#ppppLpO#/######!#####
pr,kr,lu,au ############/!lElClTlIlMaaEaRa@=#/#lllIl#aaDaa=#/#lllPl#aaakkR#/#l#l###=kkkE#/#ppppp==kkkD#/#pppppkkkIkMkN#/#ppTpO==kkkkkU#/############
kr,ll,ar,gr ############/#aaaLaD#######/!aaaaO#######/#=aaSaT#######/#=aD#aE#######/#kRkO=gggEgOgDlWl#/#kkkgg@gOgT#ll#/#kkkC==gg#ll#/#kkWkIkT==g#l=#/############
pr,ku,ll,al ############/#aaa#kYkCkIkkIk#/#aaa#kTkLk@kk=#/#aRaa#kkSkk==#/#p=aEaLkkk==l#/#p==#kkk=lIl#/#pppGkAk=lElCll#/#ppp===lDlAll#/#ppppOpTlPlOlDll#/########!###
ku,ll,al,gl ##########/#gJgAgWgSaaaa#/#gFgg#aaa=#/#g@gDgO##aa##/#gLgOgPgllll#/#gEgKg#lll=#/#gY####lN###/!kRkOkFkOkkCk=#/#=kkRkAkk==#/##########
pl,kl,lu,al ###########/#kHkSkAkBaDaaaa#/#k@kOk#==aYaa#/#kDkBkOpp==aa#/#k==#pCpRpaa#/#k=lW#pOpp==#/#llYlElWpppp=#/#llYl#pApMppp#/#=lllCppppp#/#####!#####
pd,kr,lu,gd ############/####==ppppp#/#gggg=ppppp#/#=gRgggg=ppDpP#/#==ggEgg=ppEpE!/#l=gFgEgNg=kS=pA#/#llLlL=gUg=k@==#/#llLl==kWkAkYkR=#/#=lllTkkkkk=#/############
pd,ku,ll,gd ##########/#pTppppggg#/#=ppp#gggT#/#=pTpLp#ggIgN!/#kTkE=pI#lP=gA#/#kNk==#lL==#/#kkkL=#lAlP=#/#kkkLkEkEl@lOl#/#kkkk#lFlBl#/##########
pd,ku,ld,ar ###########/#llllaaaaSaG#/#llll==aaEaE#/##lK#lT###a##/#kNkCkLkAkX==pp#/#kMkIkAkk=ppp#/!kkPkkpppp@pT#/#=k==pKpEpEpLpS#/###########
pr,kd,ll,gu ##########/#pp==gEgYgLg@#/#pWpEpF==gEgEgD#/#pppppgWgg#/#pS####==g#/#lKlAl#kk=g#/!llllkkYkk#/#lll#kOkDkEkW#/##########
pr,kd,ad,gu ############/#pppppPpIaPaaa#/#ppppPpA#=aaa#/#ppppEpD#=aaa#/#ppppppkRk=aU#/##pN#pA##kAk==#/#gEgg@ggDgDkEkLk=#/#=gggg#kTkAkTk#/#######!####
pr,lr,al,gu ############/#aAaCaEaaa==pp#/#a@aRaOaa==pppM#/#aBaRaIaOaTpppTpApB#/###aAaM##p##p#/!gTgSgggElllNlOlW#/#ggggg==lll#/############
pl,ku,al,gu ############/#=aNaOaSaaaaaa#/#==aRaAaaaaaa#/##aa##aD###aA#/#pPppp#gIgE#kBkL#/#pZp@pNppgHgEgkAkM#/#pppp#gggkHkS#/#=ppp#gg#kk#/#==pNpEpgg#kk#/######!#####
pu,kr,ar,gd ############/####==aaaaa#/#gggOg==aaOaBaN!/#ggYgUgMggaaaaA#/#g#####k##aW#/#kEkPkEkAkCkHk@==p#/#kkkkkMkVkO=pp#/#kkkkkkEpSpBpp#/#kkkk==ppp=#/############
pd,kd,ld,gl ############/#lll@llWkkkkk#/#llPlAlR#kkkEk=#/#lN####kE##k##/!pIpppppI==gEgW#/#pDpNppEppVgFgWgg#/#pRpApIpD==gLgg=#/############
pu,ku,ld,ad ##########/#aaaaa==l#/#aaaaA==ll#/#aEaaT==lll#/#aTa@aHlllOlPlT#/##aP####lLlU#/#pTpNpApkkWkOkR#/#ppDpB#kkAkkN#/#ppp#kkTkk#/#####!####
pd,kl,ll,gl ########!##/##kRkkkk#lMl#/#k@kBkOkBkIkkll#/#k######lXl#/#gLgOgPggg#lEl#/#=gWgFggggll#/###g####ll#/#=pIppApEppl=#/#==ppUpEp#==#/###########
pu,kr,au,gu ############/#gggSggR#aWaBaUaS#/#gggggAaWaLaaNaA!/#ggg==#aOaaa#/#gggkk#aJa###/#g==kk#p@ppTpO#/#==kkHkO#pTpp=#/#=kkkkkpp==#/############
pu,ku,al,gu ############/#aTaSaa#g@gRgRgIg#/#=aPaUaTagFggAgPg#/#==aa#gggTgEg#/#pKpEaYa#ggggCg#/#ppp=#ggggK=#/#ppp=#g##gB##/#ppppApkkXkEkk!/#pppp#kkkkk#/############
kd,ll,au,gr ############/###aaDaC#gB####/###aaaagU####/#kkaaa#ggggP#/#kkk=aagg@gB=#/#kkk==#g#gB##/#kkkk==lLlKlEl!/#kSkDkAkkkllll#/#kHkOkMkEkkW==lIlS#/############
pd,kl,ad,gl ###########/#aaaa==ppp#/#aaa==pppp#/#aBaaMpppppLp#/##aA######p#/#kWkHkOkMk@gMgAgLgE#/#kAkAk==gUggg#/#kGkkgggggg!/#kE==gCgEgggg#/###########
pl,ku,ad,gd ############/###ggg#aaaaI#/#==g@gEgEgaaAaaE#/#kS==gCgL#aK#a##/#kkM==gWgOpLppp!/#kkk=gA#pEppp#/#kkkkGkApLpppp#/#=kkkkB#pOpOpNp#/############
pd,ll,al,gr ###########/#aHaaa#ggAgN##/#aBaaaagggAgO#/#a####ggNgB=#/#lDllllgg==#/#lMlUlMl#ggT=p#/#llll#=ppp#/#lTlll#=ppp#/#=l@lFlAlpppOpW!/###########
pu,kd,lu,ar ##########/#lLlE==aaaDaD#/#lKlllMaOaTaOaR#/#lll#pO=aaG!/#l###p==a#/#kkAk#pp==#/#kTkIkk@pppT=#/#kBkOkB#ppp=#/##########
pr,kd,ad,gr ###########/#aaaa#kkkk#/#aaaMaGkkkkk#/#aa==#kkkk#/#aa=pL#kkkGkM#/#=pppGpAkNkk@kU#/#=ppOpP#kRkO###/#=ppp#gUgTgCgK!/#==pppgLgIgA=#/###########
pd,ku,lu,ad ############/####aaaaaaa#/####aaDaaaaOaD#/####aR##a####/#=llVlB#ppPpp=#/#==lIl@lpTpTp==#/###lSlO##pEpA###/#=kkkkSkRkEkNkWkO!/#==kkkkkkkk#/############
kl,ld,au,gu ###########/#kOkNkaXaAaLa###/#kk#aBaaE=###/#kOkBkaUaaGggTgI#/#kk#a=l#gg#/#kIkO#==llIgg#/#kSk==ll#gg#/#k@klCllllgg#/#==lDlAlRlT#gg#/########!##
pu,kl,ad,gr ######!####/#aaaaaggYgLgL#/#aaCaaT#ggRgS=#/###aR##ggO==#/#pOpApTppUgTgM=k#/#pppYp#gOkGkk#/#pppp#kPkEkk#/#ppppp@kkk=#/#pppp#kIk==#/###########
pd,kd,lr,ar ############/##aaaaaaakk#/##aaaaEaA==kk#/##a###a=kkk#/#lllOlL=p#kkHk#/#llllpp@#kkAk#/#ll==ppApEkkTkG#/#l==pppSpUkkRkF#/#==pppSpH#kBkOkG#/########!###
pr,kl,ad,gr ############/####aaaaaUkk#/####=aaEa#k@k#/#######a#kNk#/#=pppppHpE#kEk#/#==ppNpEpUpDpOkMk#/###p##p##k##/!ggggggggPgUgN#/#=ggggggEgSgN=#/############
pl,kl,lr,gd ###########/##kW#ggg#pUpM#/#kkkgWgggEpp#/#kNk#=gHg#pp#/#kk#=gPgSgApp#/#kk#llR=#pNp#/!kkklllDpApp#/#kAkGklll@==p#/#kDk#llNlIlP==#/###########
pu,kr,lu,ad #######!###/#aaa#kkkkkY#/#aLaaAakkkkV=#/#aIaaT#kkWkIkE=#/##a@##kkO=lLlL#/#pDpApMpIkkW=llI#/#ppOp#=lSlAll#/#=pp#=llll#/###########
pl,kr,ad,gu ############/####aaaaaTa##/####=aaLaaLa##/#####a###aS##/#==pGpEpLppgLgAgP#/#kk@pGpLpppgWggO#/#kk=pKpp#gggO#/#kkkk=pY#gggT#/#kkkkW==#ggg#/########!###
pd,kd,ad,gu ############/##pNpppaAaaaa#/##=ppOp==aaa#/##==pApp==aaS#/####pK####a##/#gSgTgAgTg#kkGkk#/!ggPgIgDggAkOkGkHk@#/#ggggg#kTkSkOkC#/############
pd,ld,ad,gl #!##########/#aaaaEaa#lll#/#aaaaRaa#lll#/#aaEaHaTaaCaTll=#/#a#######l##/#gAgYgggppppp#/#g@gAgB==ppppp#/#gOggppppBppEp#/#===pCpppTpApCpT#/############
pu,ku,al,gr ############/##kLkOk@kSaUaEaaa#/##kPkPkAkA==aaa#/##kkkKkk==aa#/#=kkkkkkE==aB#/####k##k#=aO#/!pEpRpYp==ggggI#/#=pppgggWgOgLgL#/############
pu,kd,ar,gr ############/#gggaaaa@aWaU=#/#gg#aaaSaWaP==#/#gg#aL##a####/#ggO#pApTkOkkkk#/#gggSpIpHpAkYkAkKk#/#ggD#pRpYp==kWk#/#gg#pppp==kL#/##########!#
pu,kr,al,gl ##!#########/#aGaUaMaSaakkkkD#/#aUaTaIaa#=kkkL#/#aYaEaaa#==kk#/##a####g==k#/#pRppPpApZ#gTgI=k#/#ppppUpG#gOgg=#/#ppppppFg@gI==#/############
kr,ld,au,gr ############/###ll#=aLaDaaE#/###ll#=aaaaW#/#=ll@lWlkOkW=aa#/##l###kkO==a#/#gggLgEgDkOkMkM==#/#ggggS#kWkEkMkE=#/#ggggI#kkkkkN#/######!#####
pd,kd,au,gu ########!##/###kW==aBaIaNaE#/###kOk==aaPaW#/#=kOkLkk==aa#/#=kWkAkXkkkAaa#/#ggN=##k#p=#/#gg@==pppp=#/#ggAgP==ppRpp#/#ggggBgppYpE=#/###########
ku,lr,al,gl ############/##aAaWaa#kkEkWkO#/##a@aaaakkkAk#/##aTaGaa#=kkk#/##a##a#==kk#/#lllll#ggkk#/#llllllWgWg==#/#llllElA#ggg=#/#lllGlUlRlDgAgYgS=#/##!#########
pu,ku,ad,gr ###########/###aaaa=###/###aaa==###/#==aaMaWgggCgN#/#kN=aR==gggN=#/#kAkEkT=#gB####/#kBkAk==pYppApW#/#k@kAkkEkSpppp!/#kDkkkEk==pp#/###########
pd,kl,ld,gd ############/##ggggggHggg#/##ggSgggUg@gOgSg#/##g#gD##gW##g#/#ppplOlllLlAkRkJ#/#pp#lGllL==kIk#/#pp#lOlE==kEkGk!/#pp#lC==kPkkk#/############
pu,kl,ld,al ###########/####aHaa#kk#/#=aEaNaEaa#kSkO#/#==aIa@aRaakk#/#llTaBaXaOaakk#/#llR=a#aE#kI##/#llUll=pppNp#/!llClllppp=#/#llTlNlAlK====#/###########
pl,kl,ld,gr ###########/##g==llll##/#gggglllEll#/#ggEgT==llAll#/#gggY=#kT=ll#/#g=pPp#kJ=ll#/#gA=pEp#kIkNk=#/#pGpHpIpPpkkk=#/#pOpPp@pRpkkkk#/######!####
kr,ll,au,gd ###########/##aWaEaMaHa@==lS#/#aDaUaDaaA==lSl#/#=aaaaGllll#/#==a==lClll#/###a#####lN#/!kkkEkO#ggggE#/#kkkHkUkHgEggE=#/###########
kd,lu,ad,gd ############/#=aaaaaGaI#lOlE#/#==aaaaFa@aDlElN#/####aa###lOl#/#=gggggg#ll#/#==ggOgDgDggll#/###gG###g#ll#/#=kkEkTkkkS#ll#/#==kPkHkEkNkOkCll#/#########!##
pl,kl,lr,ad ############/###aaaakkk##/###aEaaBaEkWk@k##/#lA==aaO#kAkk=#/#llP=aaL#kRk==#/#llllP=##kC###/#lllWlElPpSpWppp#/!llllDlU#pNpEpp#/############
pu,ld,ar,gu ###########/#aaaSaWaO==ppD#/#aaaAaO==pWpp#/#aaaaWpIp@pIpp#/#a#aA##p####/#llAllP#ggIgEg!/#=lVllOlBggAg=#/#==llM#gg==#/###########
pd,kl,ld,gr #######!####/#kRkAkMk#ggKgYgUgY#/#kOkkk#ggggHgC#/#kNk@kUkkgggggI#/##k###ggggHgG#/#pppp####gg#/#=ppRpO#llllM=#/#==pCpNplll==#/############
kr,ld,ar,gr ###########/#aaaaA#kkCk@##/#aaaKaRaAkHkSkU##/#=aaaC#kkRkA##/###aTaS##kZ###/#gggggllll#/#ggPgY==lElOll!/#gg==llMlOlY=#/###########
pr,lu,al,gl ############/!aNaaa#lPlOlOlNlA#/#aEaaalAlWl@lUllE#/#aEaa=#lllllP#/#aT=gEg#lllllS#/#==ggglllll#/#=gGgg#l#l###/#gggg#ppppT=#/#gTgEgSggppp==#/############
pr,ku,lu,gu ########!###/#kFkEkEkkSllIlNlG##/#kUkkA==#lEll##/#kRkk@gKgMgOlDll##/#kkgTggR#llll#/#==gggA#llll#/#=gggg####l#/#gSgggg#ppppN#/#=gggggpppp#/############
pl,kd,au,gu ##########/#aDaIaDaHagB###/#aaaaU#gU###/#=aaaM#gDgGg#/#==aa#ggYg#/#p=a###g##/#pLpAp=kkkk#/#pCpWp==kkAk#/#p@pEpFpOpkkEkR!/##########
pr,lr,au,gd ############/#aLaPaEaRaK==#gg#/#aAaEaa==ppgg#/#aaWaa=pp#gg#/#aa=pppp@#gg#/#a==pppppEgPgA#/#a=####pD#gA##/#llllllllFlLlS!/#lllllllYlNlUlF#/############
pd,kr,lu,gl ######!####/#kkkkMkAgSggg#/#=kkkU#gNgRg=#/#=kUkNkG#gOg==#/#lWlAkkCkLgUgB=p#/#lll=#=ppp#/#lll=#=ppBp#/#lllllpp@pAp#/#llll#pPpIpNpS#/###########
pd,ku,ld,gu ############/##kkTkRkA######/##=kkEkH######/#l==kPkkEppppE#/#lIl=kk#ppp@=#/#lSlllk###pP##/#=lFlLllggTggOg!/#==lFlLlU==ggg#/############
kl,lu,ad,gu ######!####/#aaaaaPkUkBkk#/#aTaTaa#kAkEkSk#/#=aOaDaMaBkkk=#/#==a@aE#kBk==#/###aC##kE####/#ggWgAgNglllLlT#/#=gOgg#llll#/###########
pd,ku,lu,au ########!###/#ppaaaPaTaaFaRaY#/#pp==aaaaPaAa#/#pApAp==##aTa##/#=pSpEppkkkkkT#/##p@###==kkkE#/#llAlllRlIlFkkkJ#/#=llllWlIlT==k#/############
ku,lr,ar,gd ##########/#gg==aaaDaS#/#ggIgG==aa@aN#/#ggLgAgMgaaBaO#/#g####=aaB#/#lXlAlL#kFkOk=#/#lll#kLkk=#/#lllOlTkOkkkP#/#=lllkTkk=#/#####!####
pu,ku,ar,gu ###########/#gN==aaa####/#gOgO==aaaAaNa@#/#gIgPgEgEaaaaaP#/#gggEgO==aaLaA#/##gg#####aD#/#kIkkkYkE#pRpIp!/#=kkkk#pWpp#/#==kkkkCppp#/###########
kl,lr,al,gu ############/####aHaUaHa@aa##/####aOaaaaa##/####=aSaDaOaa##/#####aT###a##/#kNkk#gIg#lAlLlT!/#kLkUkkgNg#lllB#/#=kUk#gKggHllN=#/#==kkgg#lR==#/############
pd,kl,ld,gl ############/#==llll#####/#gglTlAllO#####/#gOgO==l=#####/#gg#=l######/#gAg#ppE=kkkk#/#gWgE#ppApRkTkkk#/#gRg#pTpRpApTkkk#/!gYggpYpLpLp@==k#/############
pd,ku,lr,ar ############/#aaaa@aE==####/#aaaaaRkIkS####/#aaLaOaB==kkEkLkL#/#aTaA=p#=kkTkk!/#aaB=p#llTkEkk#/#=pppplllW=k#/#=pppplll==#/#ppHpUp#llll=#/############
pu,ku,lu,ar ############/#aaaaEaR==pLpGp#/#aaaBaD==pNpIpTp#/#=aaaApHppUpEpp!/####kR##p##p#/#kGkRkAkW==llYlPl#/#kk@kkkN==lRll#/#=kkkkkklll#/############
pu,kr,lu,ar ####!######/####aaaaS==#/####aaaaTkOkN#/####aaO==kk#/#p@pWpAaakkkCkO#/#ppU#aL===kkO#/#pppHlAlDllPkAkZ#/#p==llll==#/#==llllll=#/###########
pu,kd,lr,gl ###########/#pRpApN#kkkkk!/#pTppEpkkkkNkD#/#pp=#kkkkA=#/#pp=#kKkkU==#/#=lllUkAkFkN=g#/#=llY#kB=gEgMg#/#ll@lH#==gMgg#/#lllW#=gTgg=#/###########
pl,kl,ld,ad #####!######/#aaa#kk#####/#aaaaNkPk#####/#aSaBa#kAkkkk=#/###a#k##k###/#pEpYpDpp==lll#/#pGpppp=lllMl#/#pApp=lllYllOlU#/#=p==lElUlDl@lBlY#/############
pr,kl,ar,gu ########!##/#aaaaNa@aG#pp#/#=aaaaAaAaHpUpE#/#####aaP#ppA#/#==kSkPkkkppT#/#gO=kRkkk#pp#/#ggAgP=kk#ppC#/#ggOg==k#p=#/#ggBgg==#==#/###########
kl,ll,al,gr ############/#aMaaaa==kWkk#/#aIa@aIaCakkkk=#/#aDaEa==kEkEkW==#/##aLa####kO###/!lSlYlVll==gggW#/#lBlRlOllggggHgR#/############
pu,kl,ar,gu ###########/#k==aaaaaLaB#/#kk=aaaEaNaYaY#/#kPkNkk=aaaNaE#/#kMkIkHkkaaaE=#/##kK#####a##/!ppLpApXggOgGgg@#/#ppppG==ggg#/#=pppp==g=#/###########
pu,ku,ad,gr ############/#aUaaaaaaEaaa#/#=aaaKaa@aNaIaPa#/######aY##=gI#/#kkEkGkAkCkOkkLgg!/#=kkSkkk==gNgO#/####k#==ggg#/#pppp==ggggO#/#=pppggggg=#/############
pu,ku,ad,gl ##########/#aa@aa#####/#aaEaLaA#####/#aNaE=kEkkkOk#/#aD==kPkkkSk#/#aR##k##k##/!pPpApRp==gEgO#/#pppA==gPgAg#/#pppFgHgggg#/##########
pd,ll,ad,gl ############/#=aaaaaag###/#=aaaaaY#gSgg#/#ppaaaaE#gHgg#/#pp==#aH##gL##/#pCpKp==lTlMlUll#/#pUpOpp==lWlll#/#pPpIpHp@ppllll!/#=pFpRpEppE==lGl#/############
pd,kd,ld,gu ############/###pppppp==#/#pppRpppAp==k#/!pNppIppRpMpUkYkk#/##p#p#=gR#kk#/#llllS==g@gSkkV#/#lll==gNgP#kPkE#/#llR==ggg#kAkT#/#=lAggggggkM=#/############
pd,lu,ad,gl ###########/###aaaaaa=#/#=aaaaaa==#/##a#aY#a####/#pppTgSgAgYg==#/#pppOg@gHgUgO=lE#/#pAp#gBgAglUlXlE!/#=pO#gE=llSll#/#==#==llll#/###########
pu,kl,au,gu ############/#a@aaaaYaaaOaRaB#/#aaaaaaaaaIaE#/#a##a####aGaE#/#kTkAkMkPkgggIgRg!/#kOkWkkk==gDgg#/#kY#####=ggg#/#pIpRpppppp=g#/#pppppppp==#/############
pu,kr,lu,ad ##########/#aaaa#pEp@##/#aTaaa#pApWp#/#aLaaCaaUppE=#/##a#aB##pE##/!kkNkYkMkRlAll#/#kkkA==lll#/#kkkFlElWlll#/#===llAlll#/##########
pr,kr,au,gr ###########/####aSaaPaAaVa#/####aaaBaaa!/#pSpL==#aO##a#/#ppppkkWkPkOkC#/#pp===kkkOk@#/#ppggUgRgM=kWkE#/#==gggggGkAkL#/#=ggggggR==#/###########
pd,kd,ll,gd #########!##/#lHlElWll==kEkk#/#l@lRlllkkkDkIkH#/#=lEl==kPkkAkTkI#/##l####k####/#pppppIggGggg#/#pApSpppP==gggB#/############
pu,kd,lr,gr ############/##==kkkkkk##/##ggEkYkLkGkkkO##/##gB#lA=#k####/#ggglR==ppTpEpT#/#gg#lCl@==pCpOp!/#ggglllHlIpApWp#/#=g#lllllTpUp#/############
kd,ld,ad,gl ############/###g#aaa####/###gUgaaa####/#gTgg#aaEa=ll#/#ggg#a=lAlll#/#gHgUgG#a=lPll=#/#ggg#k##l@l##/#=gAg#kRkkkFkIkR#/#==gGgkAkkTkOkN=#/######!#####
pr,ku,ar,gr ###!########/#aaEaEaNaG==####/#aaaTaI==g####/#aaaaTgFg@gR####/#aSaI=ggggAgM==#/#aa=gggEgTgA=kE#/#=pY##g#=kJkkE#/#=pppp==kkk#/#=ppppEkOkkkk#/############
pr,kd,ar,gu ##########!#/#aaaaaaaN==gL#/#aaaaaaaDgHgUgT#/#aW##a#a=#gIg#/#pppppkk#gNg#/#ppppC=kPk#gg#/#pp=kkkAkWkgg#/#p==kkkIkR#gg#/#==kkDkIkRkTk@gg#/############
kd,lr,au,gd #####!######/#aaaaIaEa==kk#/#=aaaaI==kkkR#/#==aaakDkkEkDkO#/####agG####kN#/#gggggI==llElA#/#gWggggGllll@lM#/#gYgg==llPlWlLlN#/############
pd,kd,ld,ar ############/#aaPaM==kkIkkk#/#aaaaaLkLkAkkk!/#a####pW=kPkSkE#/#llllppA==kTkE#/#lll#pRpRp==kP#/#lElElT#pPp@pRp==#/############
pu,ku,au,gd #########!##/#####aNaEaT#kY##/#ppApPpa@aCaOakTkE#/#ppEp#aaLaVakIkO#/#ppp#g=a#kYk#/#ppppg==#kSk#/#ppp#gg==kk#/#ppp#gPgggkk#/#=pppYgEgPgg==#/############
pd,ld,ad,gl ###########/##gSggg==aa#/#gggggaaaa#/#ggg==aaaDaR#/#gUg==##a#aO#/#g====lTlllP#/#gI=pTpplPlEllA!/#pppFpUpN==lTlV#/#pp@pApMpOpplAlE#/###########
pr,kr,ll,au ############/####kkkNaE####/#=kkkNkE#aaaa#/#=kkkkS#aaaa#/#ll=kkU###aa#/#lDlElkkkppTpPpO#/#lAll==#pppOpS#/#lSlAlDl==ppYpT=#/#l@lGllllpIpP==#/#######!####
pu,kl,ll,ar ##!########/#aaa#######/#aaaY#######/#aaaEaUpFppp=#/#lL=aS#ppp==#/#l==###p###/#lPlG=#kKkAkYkk#/#lOlUl#kRkEkLkk#/#l@lPlWlWkAkPkk=#/###########
pl,ku,ll,au #######!####/#ppppp#aSaPaOaC#/#pAp@pApDppaPaaAaL#/#=pHppp#aaaEkE#/#==pApLpPpa=kk#/###p###==kk#/#lllll==kkk#/#lTllllkkAkkk#/############
pl,kr,ld,au #######!###/#lllll#aCa##/#lllll#aIa##/#kI=lllTlaKaaP#/#kH=lGlIlG#a###/#kkkA=lElApEpp#/#kkRkH==#pLpp#/#kkkkD=#pApS=#/#kkkkk@kLpB==#/###########
pr,kd,ar,gu ###########/##aaaaaakLk#/#aaaaaaM=k@k#/#aaaaI=kkAkEk#/#=aa==kNkSkGkX#/##a####kK#kA#/#ppPpApW#gIgYgCgI!/#=ppppUgHgYgg#/###########
pr,kl,ll,au ############/####aaOaE#kTkk#/#=a@aaaaBaEkAkk!/###a####kOkEkE#/#==ppppG#kkk#/#lA==pppIpLkFkk#/#ll=ppTpG#kPkFkN#/#lElTll=ppkk=#/#=lll==#k==#/############
kd,lu,au,gd ############/#kkkkkPkkaNaaD#/#=kLkEkkMkE#aEaaN#/#==kRkkAkC#aWaa#/###kI######a#/#ll@lLlElElAgggg!/#llllS==gOgSg=#/############
pu,kl,ad,gl ############/####=aaa####/#g@gOggaaLaaaa#/#gggg==aaaa#/#=gPgZgEgBgRaAaAaNa#/####g###aG###/#kYkSkkkkpOpApLp!/#kRkkk==pEpLpp#/#=kEkA==pppIpp#/############
pu,kr,ad,gr #######!##/###aTa#pEpFp#/#=aaOaaOppp#/#=aSaLa#ppp#/#kkA=###p##/#kkD==gggg#/#kkSk@==ggFgP#/#kkkkkNgRgUgA#/#kkkkBkLkNgAgY#/##########
pl,kl,ll,au #####!#####/#aSaAaaCkTkRkkk#/#aaRa#kTkkk=#/#aaa#kAkk==#/#a=p#kWk==l#/#==p@pWkUklll#/#=pLp#k=lRll#/#pOpIp#lRlBlll#/#pEpEpLplllll#/###########
pr,ku,ll,ar ############/#aaaaaa@aIaH###/#aaaaSaTaAaH=###/#aaaaaaPaMkOkRkT#/#aaA###=p#kDkS#/#lNlll==p#kRk#/#lKlHll=ppN#kk#/#lOl=pppp#kk#/#lE==pppppkk#/#!##########
pu,ku,lr,gd ##########/####llA==##/#lllllNpApOp#/#llllO=ppLp#/#ll=g#ppE=#/#l==gA##pA##/#==ggE#kOkPkP#/#=gNgEgT#kAkk#/#gGg@gFgKgkkk!/##########
pd,kl,ld,au ############/#lll==aTaLaaaT#/#llElllaaAaaaP#/#lU##l#####a#/#kHkOkGk#pppppN#/#=kRk@kLkppApDpApR!/#==kAk#ppCpIpT=#/############
pu,ku,lu,gr ##########!#/#kRkOkVkEk==lOlIlB#/#kBkk@kklOlElllU#/#kkkO==lAlKlllD#/#kkklMllllll#/#k########l#/#pppGppgggg=#/#ppp==gggR==#/############
pd,ku,al,gu ###########/#gGgBgOgWgLgAaaa#/#gCgUgggD#aaa#/#ggAggg#aaa#/#ggggggRaAa=#/##g####aC###/#ppp==kSkTkNkS#/#pTppppkkIk@k#/#pPpEppp==k=#/#####!#####
pr,kl,ar,gu ##########/#aaaYaNaAaS###/#aaaaaaPaG=#/#aEaY###aA###/#pppp@pTkSkLk#/#=pppT#kUkk#/###pY##kHkk#/#ggWgEgD#kk=#/#=ggggMkA==#/######!###
pu,ll,au,gd ######!####/#aaPaEaP#gggg#/#=aaTaaNggSg=#/#==aa#ggGg=#/#p@pAaaagA=lRl#/#pNp==#==lKl#/#pppI===lHlElY#/#pppppIlVlOlGl#/###########
pu,ku,ld,al ############/###aOaaaa==pA#/#aBaOaAaaaappUpB#/##a#aS#=l#pEp#/#kOkkkN==l#pAp#/#kOkkklll#pp#/#kkk=llYl@#pp#/#k=lllKlAlYlpp#/#==lllAlWlC#p=#/#########!##
pl,kl,lu,au ###########/#==aaKaLaIaSa=#/#lWlIaaNaTaEaR==#/#llL==aaakk#/#llE#=a==kLk#/#ll#pApTkFkkk#/#lll@pIp=kEkk#/#=l#pRpOpp=k#/#==#pApGpp==#/####!######
pu,kd,lu,gd ############/####==ppSpM###/#kOkkkkHppppEpP#/#kMkkk#==ppp#/##kD###g=ppp#/#l@lDlOlDlXggg=p#/#lRlAlNl#gIgOg==#/#llll#gFgEgNg=#/######!#####
pd,kl,ld,gd ############/##=kSkIkk#####/##==kEkk#####/#lllkkkkkkk#/#lll==####kE#/#lllAllgBgggg#/#lC#l@##==gggG!/#=pDpTppUppAgTgEgN#/#==pApCpTppU==gB#/############
pd,lr,ad,gd ###########/#==aaaaa###/#p==aaaa###/#pppaaIaNaa=#/#pIppp=aYaa=#/#=pPpp===ggS#/###pKp#==gEgI#/#lll@lIlNgYggOgN!/#lNlElM==gNgEgW=#/###########
pr,ld,ad,gr ############/#=aUaaaaaaaa#/#==aaBaaaaaa#/##aa####aPa##/#ppppWpAlYllOll#/#pppDpO==lDlPlWl!/#ppppM=ggAlElUl#/#pp=ggggTgG=lB#/#=pgggggg@==#/############
pd,kr,al,gl ############/#ppaaaaa#gEgE#/#pp==aaa#gg#/#ppp==aUaSaOgg#/#ppp#==aLagg#/#ppp#kM=aA#gg#/#ppOp#kkkPgOgg#/#p@pOppkkkS==g#/#pPpOpPpSkkDkUkS==#/#####!######
pd,kr,lr,ar ############/#aaaT#llllM###/#aaaO#llllU###/#aaaallllGlLlS#/#aO#######l##/#kkTkPkB==pppp#/#kkkO==ppppp#/!kkkLpUppppWpp@#/#k==pSppDpUpOp=#/############
pl,ku,ld,au ##########/###kBkaSaDaFaT!/#kPkUkT#aIaOa=#/#kk@kkaSa==#/#kkk#aIapp#/#k###==pp#/#lll#=ppp#/#lHllS#pppp#/#lIlFlIlTppp=#/##########
pl,kl,lr,gl ############/#kDkHkMkpppppp#/#kAkkk==pTpNpp#/#kYkkkk==pp=#/###k#k##p###/#gHgEg#llllGlOlC#/#ggg#lllllSlO#/#gLgPg@glllTlElLlM#/#=ggglllll=#/#########!##
kr,lu,al,gu ############/#kkkDa@aaa==l#/#kOkE#aSaa==lAl#/#kkUkRaGa==lIll#/#kk#aUalNllll#/#kk#aH#####l#/#kkkSgBggTgOgOgBg#/#kkP#ggggIggg#/#=k#ggggMggg#/####!#######
pd,kd,lr,ad ############/#aaaaEaA######/#=aaBaUaR######/###aU########/!lllPlElK==#kk#/#llll==p#kk#/#lllT==pppEkk#/#lllApFp@pNp#kPkO#/#===pEpLpOpP#kDkT#/############
pl,kl,ll,gu ###########/#lDlIkkkkk###/#ll==kkk###/#lDlIlAlRkkk###/#lOlLll=kBkAkk#/##lU###pM=kCk#/#gWgGgN#pOp==k#/#gggWg@ppp==#/#gggO#pLpEpTp=#/#######!###
ku,lr,al,gu ############/#gOgU#a@aPaaa==#/#gNgSgaaaaall#/#ggE#aaa==llS#/#ggT#aa==lll#/#gg#aS==lllRlN#/#gg#aK=##lR###/!gggBkkkEkTkNkAk#/#===kkkkkWkk#/############
kl,ll,al,gr ############/#aGaIaLaTaaaaa=#/#aGaAaBa@aaaa==#/####a##aa###/#ggggC==kUkPkk!/#ggggDgUgGkUkSkk#/#####gA#=kAkEk#/#lIlLllllll=k#/#=lElOlllll==#/############
kd,lr,ar,gr #######!###/#llllaaaGaA=#/#lll#aaIaY==#/#=llI#aaaA=k#/##l##aakkRkD#/#gggT#==kk@kM#/#gNgOgE#=kAkSkS=#/#gggYgRkUkSkH==#/###########
pd,kr,ll,au ###########/###llllaYaRaC#/#lSlll=#aaIaO#/#lll==#aa@aW#/#lEl==ppRaa=#/#lGlppp##a##/#==pppEpkIkPkE!/#=ppppY#kkk#/#pApNpGpEpL#kkkE#/###########
pd,kr,ll,gu #######!##/#gOgL==lVlAlNlM#/#ggHgAgDllll#/#ggg#p=lJl#/#g###ppAll#/#kkSkT#ppP==#/#kkkO#ppIp=#/#=kkNkEpTp@pT=#/##########
pr,kd,ld,ar ############/##aaaaapApHpApL#/##aaaaO#ppppO#/#==aaaR#pppWpD#/#l=a#a##p###/#lll=kkkkkk#/#lll==kkkkMkW#/#lGllllkkNkkNkA#/#=lDllNl==kEk@kR#/#####!######
pr,kl,al,gr ##########/#ggOgAaAaaaa#/#gggL==aaa#/#=gLgIg@==aa#/###gKgF###a#/!ppppEpAkDkk#/#ppPpEpR#kAkk#/#=pTpRpA#kDkEk#/##########
pu,kr,lr,gl #########!##/#pRpEpBpT==kkkkN#/#pAp@pAppCpkkkOkT#/#pCpSpTpp===kkT#/#pDppAp==#=kk#/#pppD==g#lIlT=#/#pppggggll=#/#ppggggglll#/#==gPgDgg#lllA#/############
pu,kl,lr,au ############/#aaSaTaEapppIpEpL#/!aaaaa==pTpp#/##a##a#=ppp#/#kDkEkAkDkk=lO=p#/#kPkGkBkkk=l==#/#k@kOkEk=llll=#/#=kPkkllllBlAlT#/############
pr,kd,ld,gl ############/#kkkkkkllll#/#kkkkk#=lEll#/#kXkAkWkk#==lPl#/#####k#pO=lRlY#/#g@gWgAgSgHgpppAlR#/#=gOggg#ppppR!/#==ggg#ppKpApY#/############
pd,kl,lr,ad ############/#aaaaaaaaS==#/#aMaaEaSaaa==k#/#####a#a=kk#/#llllMlIlVkYkRk@kS#/#llll==kTkLkk#/#lllH==#k####/#lllpApppUppp#/#llpBpNppMpApYppT#/##!#########
pr,ku,ad,gl ############/#aaaYaaWkIkGk###/#aaaR==kkCk###/#aaEaWkkGkkkkIk#/#aD==kkFkkkk=#/#aA=##kO##k###/#gMg@gOgHgBgUpppRpC!/#=gggg#ppp=#/############
pl,lr,ad,gl ############/#g@gNggggaaaa#/#=gOggg#aaAaa#/#=gDgWgKg#aaTaAa#/#llE=gOg#a##a#/#ll==gTgYpApWpp#/#lll==#pEppp#/#lllllSpOpGppp#/#######!####
pu,kl,ll,gd ######!###/#pTpRpIkMkEkRkk#/#pOpTp==kTkAkN#/#ppM=#=kUkk#/#pp=#lClkk#/#=gggMlll=#/#=gg#lll=#/#gggL#lYlElTl#/#gMgAgPg@lll=#/##########
pl,kl,lr,ar ###########/##kkkk#aaaA#/##kCkkk#aaaH#/#kNkUkkkkaa=#/#kIkPkMkk#aaS=#/#k##kW##=pEp#/#lllll#=pLp#/#=llllL#pSpFpA#/#==ll@lClUpBpp#/#######!###
pl,kd,lr,al ############/###kkkTaaaaa#/#kkkkX===aSaa#/#kkkkAp@p==aa#/#kTk=lM#pOp==aA#/#kEk=l#ppp=a#/#=llMlN#pHpSpApp#/#=llBlU#pIpNppp#/#lllllYpMpppp#/####!#######
pd,kd,ld,gl ##!#########/#gYgPgggg#####/#gAgFgggg#####/#gPgOgAgTgFggggg#/#g##g###g###/#pp#k==llllD#/#pppkkkll@llI#/#pp#kWkkE==lElB#/#pSpT#kOkkRk===#/############
pd,kr,al,gu ############/####kI#aAa#p##/####k#aHa#p##/#=kkkkYaAaM#pp#/#==kkkGaSaIaEpp#/###kU##aA##pp#/#gggNg@gLgPgGgpp#/#=ggggSgOgE#pp#/#==ggggg#pBpN#/#########!##
pu,kl,lr,au ############/#==aaSaaaEaAaSaT#/#k=aaaaaaYaa#/#kGkOkD=###a#a!/#kUkAkkllllllU#/#kRkkk==llWlElB#/####kU#==llSl@#/#=ppppppBlll#/#==ppppp===#/############
pu,kr,al,gr ##########/#kkkFaLaaaa#/#kkIkS==aLaa#/#kkkkG==aAa#/#kkBkUkCk@==a#/#kV##kA##=aD#/#pNpTpIpNpggg!/#ppIp==gggI#/#=p==ggggB#/##########
pr,kd,ld,au ############/#aHaSaDaEaR==kkk#/#aa@aHaN==kkkk#/#aaPaakkkkIkE=#/#aaE###k#####/#lTllllpppUpGpE!/#=lIlVlY#ppTpEpP=#/############
pd,kr,al,gr ###########/#aEaaa==#kkG#/#aWaa==ppkk#/#aEaappp#kk#/#a=ppTpppWkkT#/#aP=ppYpIp#kk@#/#g####pS##kF#/#gggggAgKgRgIgE#/#ggggggggNgE#/##!########
pl,ku,ld,gl ############/####=lElllll#/####==llllAl#/######l#l#l#/#kGkAkB#pNpHpAp=gA#/!kPkLkAkIpNpEp==gO#/#kkkkEpPpRp=gBg#/#kkk#pOp@gggg#/#kkk#==gTgg=#/############
ku,ll,au,gd ###########/#gWgg#=aaaIaP#/#gSgg#==aaLaP#/#=gggkN==aaA#/###gH#kDkD==aT#/#lRlOlW#kkOkB=aC#/#l@lCllkkkEkHk!/#=ll#kkkkTk#/#==l#kkkkk#/###########
kr,ll,al,gr ########!###/#ggggWaHaaaa=#/#gggE#aCaaa==#/#gggH#aAaa==k#/#=gggMaEaakkIkN#/###g#aRakk@kIkV#/#lll#==kkTkOkP#/#lEll==kkkkK=#/#lTlOlkkkkk==#/############
kr,ld,al,gu ############/###aHaaaa==l#/###aAaaa==ll#/#aLaSaTaa==lll#/#aRaaaallHllPlN#/##aI#aH####l@lA#/!gBgAgGgggOkkkOkP#/#gWgggg#kkkL=#/#ggggg#kk==#/############
pu,ku,au,gl ############/#gJgg#aaaS####/#gUgTggaaaB#kEkA#/#gNgg#=aaUakSkA#/#gKgHg#==aD#kUk#/#ggg#pS=a@#kk#/#ggg#ppSp#kk#/#gEgUgDgppSp#k=#/#gBgggpppp==#/#######!####
kd,lr,ar,gl ###########/####g#aaaR##/####g#aDa@aU##/####gY#aaaF##/#gHgOgGg#aaH==#/#gDgAgggaaI=k#/#gU#g##=kkk#/#lllIlM#=kkk#/#llllLlOkOkTk=#/#######!###
pl,kl,au,gr ###########/#aWaAaHaT==pSpH##/#a@aCaaTpppp##/#aNaA==pMpIpp##/#aEaDpOpppppp#/#a####p####/!kkk==gggg#/#kYkOkk==ggg#/#kGkUkJkkkgggR#/###########
pl,ld,al,gr ############/####==aNaaaa#/#pEpLpApCpSaaaaa#/#pPpEpp#=aIaaa#/#pApIpppll=aa#/#p##p@#ll==a#/#ggggglBll==#/#gggYgI#lIlll=#/#gggLgT#lAlIlMlSlO#/######!#####
pd,ku,ll,gr ############/#ppppp######/#pppppA######/#p#p###==kAkS#/#lOlOlMlllkMkTkk#/#lllll=kkTkk#/#lPlEl=gA#k####/#lUlG==ggggGgOgL#/#=lAgggg@gYgAgRgT#/##!#########
kr,lr,ad,gl ############/####aKaaa#kk#/!gTgIgaTaaPaa@kk#/#gIg#=aAaOa#kkO#/#gLg#==aSa#kk#/#gNg#l=aEaP#kk#/#ggglllA=#kkT#/#gUg#llllkkTkS#/#ggglllRlE#k=#/############
pr,ku,al,gl ###########/#g@ggg#aAaaa#/#gFggg#aaaa#/#=ggg#aLaAaPaE#/#==gLgAgaaakW#/####gW#aL=kk#/#ppppI#==kk#/#pppApG==kkk#/#ppTpGpUkLkkk=#/####!######
kr,ll,al,gr ########!##/#ll==aSaOaDaa#/#lNll==aPaaa#/#lUl@lYlElaaaa#/##lH###kS##a#/#ggA==kkkRkIkS#/#ggggMkRkIkAkP=#/#gggAgU==kE==#/###########
kr,ld,ad,gr ############/#aaaaakk#gg#/#aaa==kkkgAgM#/#aEaaG=#kkW#ggO#/#aYalOl#kkkgYgP#/#=llLlOlkk#gg#/#=lLlMlAlYkkE#gg#/#=lJlIl@#kkN#ggA#/######!#####
pr,ku,lr,gr ############/###ggggWlElDlPlL#/###ggg#lllOlL#/###gggS#lllPlL#/#ggg=kI#llll#/#ggB==kkllOlIlE#/#g==kSk####l!/#==kkk#pppSpN#/#=kkkkkppp@pT#/############
pd,kd,au,gd ############/####==aWaOaBaT##/#gggggaaaaFaP#/#gUgSggPg==aaAaA#/###g##===aaW#/#pppp==k=aa#/!ppMpEpSkkkkk=#/#ppR==kAkkNk@k=#/#===kkGkHkHkTk=#/############
kr,lu,ad,gd ############/##=aaaaaalRlH#/#g=aaaaS==l@lO#/#ggg=a==lllE#/#ggg=aE===ll#/#ggFg=kMkOkD=ll#/!gTgCgAkkkLkIkLkO=#/#===kkkkAkHkA=#/############
pd,kl,ll,gr #####!######/##pp#lDlUll###/##pppJlElBlBlS###/##pp@#lRlElSl###/#pppYpAlll==kS#/##p##lHl==kTk#/#gggMgAlAl=kSkk#/#gggO#=kkkkk#/#gggW#=kIkkkk#/############
ku,lr,au,gu ############/#aaa@aBaFaYkRkRkEkB#/#=aaMaUaG#kEkkAkA#/#==aaTa#kkkNk#/#gOgPaaa#kkkk!/#ggO=aa#kkkk#/#ggTgg=####k#/#gggg==llllL#/#=gggggSlll=#/############
pd,kr,lr,gd ############/#lllRlP#pppp##/#ll@lElTlWpApp==#/##lF###pL#pO=kA#/!ggggggGgKkCkOkP#/#gNgggUg==kkkT#/#=gTgUgB==kkkk#/############
pl,kr,lr,au ############/#pApppppa@aNaUaG#/#pRpppp#=aaaD#/#pEpSpGpp#=aaa#/#pDpOpWpNp#kkE=a#/#=pppppkkB==#/##p####kkkH=#/#=lllllkkWkTkI#/#==llWlH#kkkkT#/#######!####
pd,kr,lr,gu ##########/##pppp==lS#/##ppppB=ll@#/##ppI=lTlYlTlF#/#=pE==llSlDlA#/##pN###lU#l#/#gOgAgFkkkkAkX!/#gggA==kkk#/#=ggOg==k=#/##########
pd,kr,lu,au ############/####==aEaPaAaIaN#/#=lllUlaaaaTa#/#==llIl==aaa#/###ll###a###/#kkk@kMkLpPppOpp#/#kkkk=pAppBppH#/#kk=pppMppApA=#/#k==pSppAppY==#/########!###
pd,kr,ad,gl ############/####aa==#kkE#/#aaaa==g#kk#/#aaWaa@=gUg#kk#/#aaT=gOgHgg#kk#/#aX==gWggggk=#/#aA=#g#gR##kH##/#pTppppppppp!/#=pMppNppTpEpNpN=#/############
pd,kl,ad,gd ############/#aaaaS==kkk##/#aCaOa==kkkk##/#aAaTaHkkkkkk=#/###gM##kU##kY##/#gggAggg==pp#/#g@ggDgDgAgIpppMpS!/#gAgSgEgY==ppCpY=#/############
pd,kl,ld,gu ############/#gSgNgIgF==llll#/#gggWgUg==lll#/#=gggRgggRlll#/###ggD###p=l#/#k@kBkAkkkppL==#/#kkkk==ppSp=#/#kTkk==pppEpFp#/#kRkkppppSpNpUpR#/#######!####
pu,kl,ld,au #######!####/###l==aaBaG###/#llll==aUaa=#/#llDlAlFllaa==#/####lZ##ka###/#pTpIppGpEkMkkkk#/#pApEp==kEkHkEkk#/#pp==kOkNk@kTkk#/#===kEkLkkkkk#/############
pu,ku,ar,gl ############/#g==aaaaaNaIaB#/#gggaaaaCaIaT=#/#gUgg==###aS##/#gTgOgNg@gkkkIkk#/###gUgO#==kkk#/!pLpIpFppOpD==k=#/#pRpppppppO==#/############
pl,kd,lr,ad ############/##aaaWaaa==k#/##=aSaOaNaEa=kk#/###a@##=kAkkk#/!pEpUpEpEpkLkGkkAkY#/#pApOp==##k###/#pRpApllllNlBlUlC#/#===llllll=#/############
pd,kr,au,gl ############/##aGaIaWaWaaPkkk@#/##aaaAaT==kkkE#/##aaaX==kEkHkGkA#/####a###kC###/#ppppp==gRgg#/#pppppBgIgNgAgg#/####!#######
pr,kr,lu,gd ######!####/#llIll#g####/#=llllgggg#/##l###gggS=#/#pppOpU#gGg==#/#ppppPpUgOgSkkA#/#ppppS#gB=k@kY#/#=ppp#kNkIkCkK#/#==pppkkkDkS#/###########
pr,kd,ad,gl ############/#pppppaaaaA=#/#ppppI#aaLa==#/###pGp@#aO#a=k#/!gBgSgAgLgAgK=kkk#/#gIgRgOgNg==kEkkC#/#gFgEgggkPkkIkT=#/############
pd,ll,al,gr ###########/#aLaa#ggggEgO#/!aEaOa#gggggI#/#aYaaagRgPgGg@=#/#aDaa#ggBgIgN=#/###aC#gg=ll#/#ppppgW==ll#/#pOpp#==lll#/#pUppM#=lNll=#/###########
pr,ku,ad,gl ###########/#a@aaaaaCgBgg!/#aSaaa==gIgUg#/#=aLaOa=gTgUgNg#/####pP#gA##gE#/#ppppppT==k#/#ppppppS=kNk#/#ppppA=kkkUk#/#ppppkIkkkk#/###########
pr,ku,ad,gu ##########/##aa#pHpG###/#aIaaapppp#/#aTaa#pppPpC#/##aE###pP###/#gYgHgT#kDkOkCkH#/!gUggLgkFkDkk@#/#=gg#kkUk=#/#==g#kk==#/##########
pr,kl,ld,au ############/####kkaAaaGaaG#/#kkkkk==aaaG#/#=kTkkkk==aa#/#==kkkkk==a#/###kO##kG###a#/#pppU==lIlHlUll!/#=ppRp@pDlSlTlRlAlD#/#==ppp==lAlGlE#/############
kr,ll,au,gl ############/##kR#==aTaGaEaVa#/#kk#g==aOaaAa#/#kk#gDg=aaaTa#/#kkkIgAg@gg=aa#/#=k#gBgBgAg=aa#/##k##g#gJ#lB##/#lNlRlOlllllll!/#lTlHllllllll#/############
pu,kd,ad,gl ############/#aaaaaapppTpR#/#aaaaaS#=pppT#/#a#a###=ppp#/#gRgCggg#kkJ=p#/#gJgIgGgg#kkO==#/#=g@gDgIgNgAkkSk=#/#==gRgEgDgkkEkRkG#/#######!####
pl,kd,au,gl #!##########/#gGga@aSaPaAaEaH==#/#gZg=aaaaakk#/#gg#p=a==kk#/#gSgOgp===kkk#/#gIgA#pp==kEkkS#/#gSgLgLpOpDp==k=#/#gg#pBpOpXpp==#/############
pu,kr,al,gu ###########/####aHaaa==#/####aOaaakk#/####aW#aP=kkE#/#gLgEg@g=pU#kCkD#/#gIgYggpGpCpLkAkN#/#gTg==pEppkk#/#ggpApYpp#kk#/#==ppSpp#kk#/########!##
ku,lr,al,gl ############/####aTaaaa###/#gGg@gAaMaaaaaa#/#gOgTg==##a###/#gBgUgggllllSlB#/##gNgB##==lMlIlV#/#=kAkkRkOkkllRlT!/#==kkkkk===#/############
pu,ku,lr,gl ##########/###kD#llllM#/###kO#lllUlE!/#kDkMk@kPlAlRlW=#/#kEkkklTlA==#/#k###ll=gY#/#ppOpH#=gOgg#/#ppApT#=gEgSg#/#=pppgggg#/##########
pr,kd,ll,gd ############/#=kkkkkk==pS#/#==kkMkEkk=ppC#/#l=kkCkR=pppTpA#/#lEll===pppWpR#/#lll==#p#p@##/!lSlPlllgOgBgEgg#/#lAlAlll==gBgUgT#/############
pr,lr,ad,gr ############/####aaaaagg#/####aRaAaTa#ggO#/#llTlOlN=aAaaSgg#/#lllllAaGaN#gg#/#lllllY=aT#gg#/#l@#####pO#gG##/!pppppMpUpPpLpP=#/#=pppppppT==#/############
pu,kl,al,gr ######!####/###==aDaRaa##/###kP==aYaUa##/#kOkMkAkKkaaaa#/#kSkPkTkUkGkaaa#/#k@##kR####a#/#pTpTpNp#gggNgG#/#=ppppgggS=#/###########
pl,ll,ad,gr ###########/#aaaa#ll###/#aJaaEaAlRlll=#/#aAa=pH#lNlT==#/#aRaR=pApAlMlggE#/#=pMpp#==ggJ#/#=pIpp#=gggO#/#p@pXpppgggCgG!/###########
pr,kr,ld,gl ###########/##=kkkkE#g##/##==kkkkYgV##/##p=kkk#g##/#ppppkRk@kIgPg#/#ppppU=kE#gEgB#/#p##pE#l#gAg#/#llOlllllTgg#/#lLlElEllAlA#g=#/########!##
pu,kr,ld,gd ############/#ggggkkkEkS###/#ggg#kkkk###/#ggg####k###/#gggJ#==pppApG#/#ggAgOgllpppGp#/#ggWgB#ll==pp#/#ggNgAglYl@lL==p#/#gEgUgH#lWlAlPl==#/#!##########
pl,ku,lu,al ############/#k@kHkOlOlP#aOaAaa#/#kBkklAlN#aaaa#/#kOk#lMl#aaa=#/#kJk#lAl#aCaa=#/#kk#lllTa=pWp#/#kk#ll#==pp#/#kk#ll#=pHpOp#/#kk#lllFpApTp=#/####!#######
ku,lr,ad,gd ###########/#ll==aaaAaa#/#llllaHaUaGaa#/#=lll==aOaEa#/####lO####a#/#kRkOkWk@kSkggg!/#kEkWkOkkgggHgW#/#kHkEk==gggAgO#/#kk==ggggBgA#/###########
pr,kr,ll,gl ###########/#gTgEgEgBlHlLlll#/#gLgAgg==lll#/#g@gIggg==lOl#/#gOgNgHggggll#/#g###g##=lC#/#pppkkkRkUkNkE!/#ppWpE==kkkkP#/#=ppp==kkE=#/###########
pl,ld,ar,gr #####!####/#aaaP#ggggE#/#aaHaG#gggPgO#/#aaaa@gBgUgN=#/#a#####gU##/#pGpIppplll#/#ppp==llNl#/#pp==lElFlPl#/#=pSlPlOlOlNlSl#/##########
kd,lu,au,gr ############/##kkka@aDaNaOaTaE#/#kRkkk==aMaaAa#/#=kkLkk==aaDa#/###kOkB####aAa#/#gggTgO#lRlYlOlTl!/#gggggElLlll=#/############
kl,ll,ar,gu ############/#k@kkk#aaaaaA#/#kOkRkk#aaaIaN=#/#kAkkk#aaaI==#/#kRkIkk#aaI==l#/#kAkRkEkSkaalll#/#kSk###==lll#/!gggRgI==lElUll#/#ggggLlAlGllll#/############
pu,kd,lu,ar ############/#aaaaa@aWaOaH==#/#aaaaaYaAaB==lP#/#aaaaaaaXlIlFlC#/#aO##a#=k#ll#/!pBpOpJp==k#ll#/#ppApRp=kk#ll#/#pppkYkkUkkll#/#===kMkkOkA#l=#/############
pu,ld,au,gu ###########/#aaRaAaTagLgHg##/#aaNaNaI#ggggI#/#=aaaE#ggggB#/##a###g#=p#/#llllBlllp@p#/#llllPl==pDp#/#lAllAlGlOpDppp#/#lGllU==pppp#/#!#########
kr,lr,au,gl #######!###/##lllUlTaOaUaaN#/##lllN#aLaa=#/#llll#aOaa=#/#lllllAaP=gTg#/#l##l#==g@g#/#kkkkO#=gOgVg#/#kkkkkRgEgWgOgL#/#kkkkN#gAgTg=#/###########
pl,kd,au,gr ###########/!aRaTaCa#kkkk#/#aSaAaGak@kkkk#/#aaMa=#kCkDkk#/#aaApYppkRkWkk#/#==pp###kkP#/#=pTpUpBpgggAgE#/#=ppp#ggEgW=#/###########
pd,kd,ld,gu ###########/##kkkkpppp#/##kkDk#pppp#/#=kEkLkE#l=pEp#/#==kOkU#l==p#/#gE=kCkRkll=p#/#gYgAgK=#llllT#/!gggEgNllAllYl@#/#=ggTg#lRlIlA=#/###########
pr,kr,ll,ar ###########/#aaaaappEpVpE#/#aaaa#pppLpE#/#=aaaapOpBpIpO#/#=aaOaR#pppGp@#/#kkM=a##pN#pE#/#kk==#lOlll!/#kkkEkYlBllll#/#=kkk==lTlA=#/###########
pu,ku,lr,au ###########/####=a@aSaTaEaE#/####==aNaEaDaA#/#lllllGaOaOaSaE#/#=llllS==aGa#/###lT####a##/#pLpUp==kMkUkk!/#pppppHkkkk#/#pppppA==k=#/###########
pl,kd,lu,gd ############/#pppp==kkkk#/#pPpp==kkkkk#/#=ppkkkkkMkUkR#/#=pS=kIkkkEkIk@kM#/#ll=##kkO####/#ll==gMggMggg!/#lllR==gOgHgMg=#/#llllOlgRgAgP==#/############
pl,ll,ad,gd ############/#p==aaaAaaa=#/#pDp==aaMaa==#/#pUpp=a#a####/#pCpAppp=lNlCll#/#pRpApEpGpKpKllll#/##pS##p@#==ll#/!ggggYggggll#/#gggRgIgAgTgSg==#/############
pl,kl,lu,ar ############/#==aaaaaTaAaSaM#/#lElSaaaaaa@aAaR#/#lSlO=a####aI##/#lUlY#p=kkkkk#/#lEllPp==kRkkk#/#ll#pp=kkkk#/#ll#pSpRppkkk#/#lllBpPppp===#/#!##########
pd,kd,ar,gu ########!##/####aaa#gS##/#pp#aaaO#gIgN#/#ppp@aaaGaUgPgH#/#pGpR###aE#gSgC#/#pBpUpkkkkNgg#/#=pN#kkk#g=#/#==#kEkHkT#==#/###########
pr,kd,al,gr ############/####aLaEaD#k###/####a@aaak###/####=aRaA#k###/#ggE#==a#kkk#/#ggS#p=a#kWkk#/#gg#ppGpC#kIkk!/#gg#pppO#kGkOkK#/#=ggpHpUpGpOkOkN=#/############
pd,kd,lr,gu ######!#####/##lllllpEpGpp#/##lllPlT#pSpAp@pN#/#lllGlAlW#gU=pHpI#/#l##lC##g==pD#/#kkLkkkkGgg==#/#=kHkWkkA#ggg=#/#==kOkkB#ggg=#/############
pl,ku,lu,ad ###########/####aaRaa###/#k==aaOaaaDa#/#kkG=aS#aaA###/#kkUkk@pLpTpBpp#/#=kMkkC=pEppp#/##kS#k#l####/#llGlOllIlllFlF!/#=llRlllllEl#/###########
pr,ku,ll,au #########!##/#ppp==aAaVaIaDaT#/#pppppYaIaBaaUaM#/#ppppOpAp@aDaaFa#/#=ppppDpU==aa#/###p##p###a#/#lLll==kkkkMk#/#llll==kkk=#/#lAlClElllkk==#/############
ku,lr,au,gl ############/##kNkN==aYaaMaaN#/##kAkkEkaaaAaa#/#k@kBkkGk==aTaa#/#kDkkkk#==aa#/#kUkkkkkggaa#/#kT#k###gg=a#/!lllTlUlP#gDggg#/#lllllSlEgEgFgg#/############
pl,ku,ld,gd ############/###ggpppp==#/#ggg#ppppll#/#ggg#pCp==ll#/#ggggCpH==#ll#/#ggg#pE=kSkLll#/#ggPg#kFkAkA#llW#/#gLgEg@gBkkkklUlE#/#gFgRgO#kkk#lRlY#/#########!##
pl,kd,al,gu ###########/#gAgEg@==aaaa#/#gggTgCgOaPaaa#/#gggPgg==a=#/###gE####aE##/#kRkk==pEpSpp#/#kOkAkRkkIppp=#/#kTkAkRkkC====#/##!########
pr,kr,ld,gl ########!###/####ggg#lll#/#gEg@gggggllSlA#/#gEgKgSggggllL=#/#gFgEgNggg#lY==#/#g####g#lU=k#/#ppppppT=kGkIkW#/#ppppApT==kkk#/#pppppkRkUkOkF=#/############
pu,kl,al,gr ############/###gO#aa#kW###/#ggggUaRa#kWkk#/#ggg#aAaCaEkkk#/#=ggU#aWaDaUkDk=#/##gM###a@##kN##/#=ppOpMpEppOpBpEpW!/#==ppppppp=#/############
pd,kd,ar,gr ###########/###ppp#aaDa@#/#ppppp#aaaH#/#pppTpppPaaWaG#/##pT##pP###aU#/#ggR==kAkkkk!/#ggg=kNkLkAkkR#/#=ggggE=kWkUkN#/#==gggS==kAkJ#/###########
ku,lr,au,gr ############/#aTaTaaJ#=ggggG#/#aaOaaE#=ggggI#/##aE#aR#llgggG#/#k@kSkIkNkllE==g#/#kkkkklllA==#/#kkkk#llYlElT=#/#=kkk#llll=#/######!#####
ku,ld,al,gl #########!##/#==a@aGaOaaall#/#g==aUaaa#ll#/#gMgSgEaTaaaall#/#gEg#k=aOaY#ll#/#gHggk==aP#llM#/#gg#kkA==#lAlT#/#gg#kkkA=#lS=#/#gTg#kkkPkCk==#/############
pu,lu,au,gd ############/#aTaOaCa@aSaBaBa==#/#aaaAaSaEaaalLlY#/#aaaTaaaa=lUlE#/#a#a##=p#lGlS#/#gggg==ppll#/#gggIgpGpRp#ll#/#gAg==pApp#ll#/#===ppBpp#l=#/#########!##
pu,kl,lu,ar ############/####aaaaCa@aA##/#kOkaaaaaaTaEaA#/#kIk==aaaaaaY#/#kkk==##aT#aE#/!kPkAkkkppNpEpPpH#/###kA##==ppp#/#lllVlIlMllMppp#/#=lllMlll==p#/############
pd,kr,lr,ar ###########/#aaaA#lllHlA##/#aaaallOlHlGl@#/#aaaallOlNlElP#/#=aa#lllllP#/##aN####l#lO#/#kkkkpppOpp!/#kkkkA==pIppN#/#=kkkEkA==pIpY#/###########
pu,kl,ld,gr ############/#ppCpUpE==gggRgM#/#pppLpppEgggTgS!/###p###kA##g#/#lll==kPkGkkk#/#llClUl==kEkUkk#/#ll@lLlRllAkLkEk=#/############
pl,ll,ad,gr ############/#pJpppaaaaaa#/#pApMpp==aaIaa#/#pY#pL###aF####/!ggggAgBlSlBl@ll#/#=ggBgOgO==lSll#/#==gggCgN==lTl#/############
pl,kr,ll,ad ############/##aaaaaaa==#/##aaaaaaaW=lR#/##aaNaaCaa@lElAl#/####a#=lDlEll#/#kkkSkIkTlFlAlRl=#/#kkk==#l#l##/#kCkA==pFpIpppp!/#=kNpTpppppp=#/############
pl,ku,lu,gu ############/##pppp######/!pMpYpppllTlPl@l#/#pMpLpNpI=#lOlGlAl#/#pAp=kAkOklNllEl#/#pR==kkM###l##/#==kOkk#gSgLgg#/#=kkkkkggg=#/############
pd,kr,lu,au ############/##aFaAaRaEakkkNkS#/##aCaaOaO#kkkkK!/#==aaa@aRkkkEkT#/#p==aa#kIkWkEkN#/#pp=aa####k#/#pBppp=#lllOl#/#=pOppPpllll=#/############
pr,ll,ar,gu ###########/###aaaaaI==#/###aaSaTaD==l#/#p=aaaaWlAlSl#/#ppLpA=aI=#lPl#/#pppO=gTgHgOlWlY#/#pppB=gEgA#ll#/#ppTgRgg@g#ll#/#==gggg#ll#/########!##
pd,kr,ad,gd ############/##kkkA#aaaaa#/##kkkHkAaBaaaa#/#==kk###a#a#/#p=kkkgggggP#/#pppk#gggggM#/#pppp#ggIgMggI!/#ppEp@ppgOgTgUgN=#/#pSpOpRpE#gKgUgG==#/############
pr,ll,ar,gu #######!###/#aaaYaM==ppGpY#/#aaaa=ppppL#/#aaapTpDpPpIpG=#/#aaT=pppUpFpA=#/#=g=pTpSpOpHlGl#/#=gggR==lll#/#ggggY==l@ll#/#ggggNlllll#/###########
pl,ku,al,gl ##########/##aVaBa#kRkAkE#/##aIaa#kAkk#/#=aaaakMkk#/#==aAaWaEkkk#/#pU=a####k#/#pDpp=gTgSgg#/#pRpp==gEgg#/#pYp@pWppggg#/######!###
pr,kd,au,gl ###########/#=aTaPaaY#kCkk#/#==aaa#kUkHk#/#g==aaakBkAk#/#gYg=a####kZ#/#gAggg=pSpEpEpF#/#gLggg==pppE#/#g@gSgUgggppEpN#/#######!###
pl,lu,al,gl ###########/#aLaa#llGlOlT##/!aDaaallIlBlE##/#=aa#=lllN##/###a#==llFlA#/#pWpOpLpg=lllU#/#ppp#g@ggll#/#pNpp#gPgMgAgR=#/#pRpp#gggg=#/###########
pl,ku,lu,al ############/#==aZaAaPaaaaa!/#pNpBaIaNaEaaaaa#/#pRpOpBaUaaaaa=#/#pApp==#aW#aS##/#pWpppplllSlKlI#/###p@##=llll#/#=kkkkLkEk=ll#/#==kkkkk==l#/############
kl,ll,au,gl ###########/####=aaaUaA##/#gTgg==aaaAaI#/#=gEgCg@gaaaaO#/#==gHgRggaaa#/###gg##=aa#/#kNkGkAk#lBlCl=#/#kOkOkPkklll=#/#kCkBkOkF#llll#/##!########
pl,ku,al,gu ############/##aEaEaFa######/#=aUaPaIaaaagEgS#/#=aR#aNa###gSgL#/#kCkRp@pKppp#ggU#/#kSk==pDpppggM#/#kkkO==pp#gg#/#=kkkkpppg=#/#########!##
pl,lr,au,gu ###########/##=aaHaaBaOaBa#/##==aaa@aDa=#/######aAa###/#==llllBlR==#/#pAplllSlAlC=gY#/#pp==lS=gMgAgN!/#pOpp===gPgg#/#pEpDpppgSggg#/###########
kd,ld,au,gl ############/##aRaN==kkkkk#/##aaaAakGkkkk#/##aaa#==kkk#/##a###l==kWk#/#gHgOgggllW==k@#/#gGggg#llEl=kL#/#=gNgg#llDlAllD#/#==gEgKglOlPlTl=#/#######!####
pu,ku,ll,gl ############/###kkHkUkT#lMl##/###kkkkS#lOl@##/#=kSkkkkkDll=#/##kE######lS##/#pppRpA==gIgTgg!/#=ppIpIgggggg#/#====gNgEgTgAgEg#/############
pd,kr,lr,gd ############/####pp#lOlYlElS#/####pppBllllP#/#ggpppO###llY#/#gggpp@pkkkk#/#gAgg==#kkkkR#/#=gEgg=#kkAkUkK#/#==ggggEkBkIkV=#/#######!####
pl,kl,ad,gd ############/####gg#aaaa#/####ggIgaaNa@a#/#gIggggN#aP#aD##/####gL##kEkYkEk!/#=pApRpMp#kAkOk=#/#==pFpNpBpkk==#/############
pr,kl,ar,gl ############/#aaaaWaAaJ#####/#aaaaaaaa@aRaA#/#aF####aE#a#a#/#kLkkkpppp=g#/#kEkSk#pppGpB=gN#/#kEkkkpppGgAgKgT#/#kTkk#p=gggg!/#=kk#==gAgSg=#/############
pu,kd,lr,gr ############/#kkkkk==ggSgS#/#kkkkAkMggggUgR!/#kkNk==####g#/#kkUkllllllElO#/#kkRlllllTlTlUlT#/#kS=#lA####lL##/#p@pLppppEppSpCp#/#ppppppppp=#/############
pl,lr,al,gl ############/##=aYaRaWa#####/##==aHaa#####/######a#####/#=lllllOl@lTgAg#/#==lllllL#gSgN#/#######lO#gEg#/#pTpApRpEppppgg#/#=pDpApBppp#gP=#/#########!##
pu,kd,ar,gu ###########/#####aaaaB##/!pTpRpApMaaaSaCa@#/#pBpMpO#=aaaaI#/#ppp#==aaaR#/#p###kkaaAaH#/#ggPgSgkNkk=a#/#ggPg#kIkk==#/#=gg#kTkTkRk=#/###########
pu,kr,ll,al ############/#kkkkkOaGaaa##/#kkkE=#aaaaa#/#kkR==##aS####/#kkE=p@#lRllll#/#=pPpMpE#lOlYlll#/#=ppAppRlHllll#/#pppPppAlMlLll=#/######!#####
pu,ku,ld,ar ###########/#aaXaAaT==####/#aaaaFlEl####/#aaN=ll@llll#/#aaI=llIlNlSllH#/#=kB#lO###lRlO#/#=kTkkN#ppNpApP!/#=kkkkppppY#/###########
pd,kl,ad,gd ############/#gg#aaa#kNkk#/#gg#aaaAakkk#/#gg#aa=#kIkk#/#gggaT==#kCkk#/#gMgE#aS=p#kYkk#/#g@gPgLpYpppkkk#/#gO==pIpp#kOkTk#/#==ppPpOpPpAkEkk#/####!#######
pr,ku,ld,au ############/#aaaOaLaSll####/#aaaFaO#lllU==#/###aTaG#ll==p#/#k@kWkBkkl==ppL#/#kkkIk#lC=ppNpE#/#=kkk#pKpRpApRpE!/#==kkkLpppppR#/############
kl,ll,ad,gu ###########/#gBggS==aMaaa#/#gAggggYaMaa=#/#gS#g###a###/#lKlRlOl#kFkIkk#/#lElNlllkkkk#/#lTlIl@l#kNkMk=#/#lBlTlIlYlkk==#/######!####
pd,lr,ar,gd ############/#ggaaaaaallB#/#gg==aaaN#llO#/#ggg==aaE#ll#/#ggNg===aHa@lSlR#/#ggOg=p=aS#ll#/#gO=ppppp#llL#/#==ppTppIpEpIll#/#=pSpApCppTpB#llP#/#########!##
pu,kd,al,gu ############/#gN==aTaXaaaa##/#gOgIgBaOaWaaaa=#/#gggO=aT#aEa###/!gggMgUgIpSpppAp@#/#gggggE=pppp#/####g##k=pp#/#kkkkkkk==p#/#kkEkEkkkDkIkG==#/############
pu,kd,ll,au ############/####aCaOaNaakk#/####a@aaH==kk#/####aBa==kkkI#/#pDpLpaakkkk=#/#ppT#=lA##kk##/#pppFlOlGlRlElDlE=#/#p==lDlSlDll==#/#####!######
pd,ku,ld,au ############/###aCa@#kEkWkA###/###aaS#kkEkY###/###aaAakkkA###/#==aaY#kkkPkkS#/#l==a#kkkkk#/#ll=a###k#k#/#lllOl#ppWppY=#/#lAllYlElppRpG==#/####!#######
pr,kd,ll,gl ####!######/####kk#ppO##/####kkD#ppW##/####kkUkpp##/#gBggkPkEkNpp=#/#gLggkMkU#=lNl#/#gAg#kRkEkOlDlSl@#/#gNg#kI==lll#/#gKgA#==llll#/###########
pu,ku,lr,gr ###########/#####kkTkkRkO#/#gggL#=kkkKkC#/#ggAgT#==kk@kE#/#=gggIpG==kTkA#/##gO##pNpN=kkN#/#lll#pUppOp=#/#llllpNppp=#/#llAlA#pppp=#/######!####
pd,kd,lr,ar ############/!aaaEaNkIkPkkkk#/#=aaOaU==kOkkk#/##aD#aD#==kMkRk#/#pppp====kIk#/#pppG==lllkFk@#/#pHp==lllRlA==#/#pUpHllllllOlL=#/############
pu,ld,au,gr ############/#lllGaAaPaPa@==g#/#ll#aaaagggW#/#ll#aa==ggg#/#lNl#a==gggg#/#lTlE#a###gAgL##/#lOlA#ppYppAppp#/#lDlE#ppppRpp=#/#=lWlppppp==#/##!#########
pu,kd,lr,au ###########/#kkkTkkNaEaTaa#/#kkkRk=a@aSa=#/#kTk=lI#aD####/#kTkAll#pOpDpNpU!/#==ll#pGppOpO#/#=llllGpOppp#/#lllTlG#pppp#/###########
ku,lu,al,gr ############/#aTaEa#kSkTkOkT###/!aWaTaakAkEk@kS###/#aOaa#kkCkk==#/#aH###kkkk=lD#/#ggg#kk=llAlI#/#ggggk==lllG#/#gggE#==lAlll#/############
pd,kd,ll,gr ############/#lTlSlSllll####/#lPlUlClKlll####/#lOlPlllll####/###lOl##lR####/#ggggO==p#kk#/#gggN==pp#kk#/#gg@gEpSpppO#kAk#/#===pDpppSpHkOkT#/#####!######
pl,ku,ad,gr #######!##/####=aaaa#/#kkRkC==aaOaY#/#kkAkkkYaEaPaN#/##kM###pC=aJ#/#ggggLpMp==#/#ggg#pApp=#/#gggE#pCp@pM=#/##########
pu,ku,lr,au ###########/#aEaRaIaaNaOa@==#/#=aEaaaaa=l#/##aA###=llRlI#/#kTkLkEkH==llUlI#/!kkkklllFlM=#/#kk==##lB###/#kkpppMppNpEpF#/#==ppppppp#/###########
pl,kr,al,gd ############/####aOaOa#####/####aaa#####/####=aSaI#####/#ggg==k#ppp#/#ggBgO==kkTpApDp#/#ggLgOkOkTkS#pCpWp#/#gI==kkk#pUpTp#/#==kkkk@kNpIpBp#/########!###
ku,lu,ad,gl ############/#lGllC#aaaaaC=#/#lAllIlaaaa==#/#lLll@laOaaCaDkLkO#/#lll#aEa==kk#/###l##==kBkk#/!gEgDgIggkkkMkk#/#gAgg==kkkk=#/#gTg==kBkkk==#/############
pu,kr,lu,ar ##########/#aaaaS==kI##/#aaTaO==kk##/#aaakk@kTkS##/#a==kkkkkF#/#aP###kH##kE#/#lOlG==ppPpDpN!/#lTlHlY==pOpSp#/#lAlllMlppp#/##########
pd,lr,au,gl ############/##pppppaYaAaaP#/##pppLp=#aNaa#/#pppT=llMlIaHaa#/#pp==llP#a=g#/#p@pBlllAlL#==g#/#==lllIlA#=gg#/#=llllUlWlPgUgNg#/!llllll#gIgg#/############
pr,ku,ar,gl ###!#######/#=aaaaD#kO###/#=aaaaMaLkEkkA#/#ppaWaEaF#kCkk#/#pppO=a#k###/#pppV==#gYgg#/#ppEp@pR==gRgg#/#=pppVpOpIgTg=#/###########
pu,kl,lu,al ############/#=aTaOaa######/#==aaa#k@kWkk#/#pGpRaIaMaakkk=#/#pLpI==aR#kFkE==#/#pppC==#kOkU###/#pppOp=#lEllHl!/#pppPppHpAlll=#/############
ku,ll,ar,gd ########!###/#aaaa==#g###/#aaPaT==l#g###/#aaaElLlAllg###/#a==lIll#ggg#/#aP=lSllllggHg#/#kA#lPlD###ggUg#/#kkBkAkkEkL#ggH=#/#=kkkkSk@kg==#/############
pr,kd,al,gl ############/#gg#aDaaa==##/#g@gDgOaTaa==p##/#gg#aSaWappppO#/#gAgSgOa==pppp#/##gO#aB###p#p#/#=kkkkkkkkYk!/#==kEkkPkAkTkkA=#/############
pu,ku,al,gl ############/###kOkT==aBaYaa#/###kkkE=aIaEaa#/###kkkYkAkR=aa#/!kkDkkkEkWkW==aO#/####k##k##a#/#ggggg#pppTp#/#gYgBg@gggpppN=#/#gMgOgWgg#pp==#/############
pl,ld,ad,gl ############/#==aaaaaaaa#/#g==aaaaaaa#/#gPgIgaNaaaaaaC#/#gOgYg==###a##/#gPgggglLllll#/###gRgP#==lPlHl!/#pTpApppp==lUlY#/#=p@pRpDpppplH=#/############
kd,ll,ar,gl ########!##/##gOggaaaIaEaL#/#g@gTgggaaaMaR#/#ggggg==aEaU#/#gPgAgWggg==aF#/##gM###g##a#/#kkkBllllll#/#kkDkU==lSlll#/#kkGkTk==lAl=#/###########
pu,ld,al,gr ############/#aRaaa==llPll#/#aWaaalllPlGlT=#/!a####l##lU##/#gggggDgUgBpEpNpY#/#gggggTgCpAppAp#/#ggggL==pLppp#/#ggg@==pCppp=#/############
pl,kd,lu,gl ############/#g@gg########/#gMgg#kkLkkkk#/#gIgggkRkAkDkEkC=#/#gN#####kO####/!pOpRppplSlKlSlAl#/#pOpTp==lUlll=#/#pKp==llll==#/############
pl,kd,lr,gl ##########/#pRpp#kkkk#/#pDpOpCpAkkk=#/#=pRp#kMk==#/##pC###kB=l#/!gBgUgggl@lUlM#/#gEgBg==lllU#/#=g==llNlIlB#/##########
ku,ld,ar,gu ###########/#aaaaaaTa@aYaR#/#=aaaaaaEaRaE#/##aHaH####aF##/!kMkEkkT==gAgg#/#kkAkkOggOggg#/#kk==###gg#/#kkllllTlEll#/#==lAlllTlAlVl#/###########
pd,kl,lu,ar ############/#kIkNkkkkaaaKaW#/#k@kEkRkk#=aaa#/#kUkkkk#=aPaIaN#/#=kBkAkkklRl=a#/##kNk###lUl==#/#ppppp#lllL=#/#pLppIppEpllll#/#=ppTpUpJ#llll#/###!########
pr,lu,ad,gu ############/#=aaaaaa==pH#/#==aaYaaapppI#/#gUgRaNaTaa=pp@pG#/#gEg===ppPpIpNpH#/#gggUgBpppppp#/!gg==##pT#pA##/#ggllAlSllKlUlAl#/#==llllllll#/############
pr,kr,al,gr ############/###aLaRaGaEaaaa#/###aAaAaaaaaa!/####a#####aB#/#pp@pAgP==kkkkR#/#pSpP#ggE=kkkkI#/#ppA#ggggAkEkVkE#/#=pZ#ggggF===#/############
kl,ll,au,gr ############/###kPk==aEaRaAaB#/###kOkkkaNaaUaT!/###kLkPk#gI=aa#/#####k#gM==a#/#lFlElEll#ggA=a#/#=lNlll#ggggH#/#==l@lPlGlggggW#/############
pd,lr,ad,gr ############/#aaaaaGaaaaa#/!aaaLaaWaEaTaAaTa#/#aC##a#####a#/#gSgS#lllllppK#/#gg#lllL==pDpO#/#gggllW==ppAp@#/#gg#l==ppIpR=#/#ggG#==ppEpO==#/############
pu,kr,ld,gd ############/#gggggg#####/#gggggAgggll#/#gS#gD###==llO#/#pOp@pNpRpU==lllS#/#pYpppplSlllU=#/##p##kS##lHlL##/#kkkkkEkAkUkKkLkE!/#=kkkkkkkkI=#/############
pr,kd,ll,gr ##########/#pppIpI==ll#/#pppIp@lYlNll#/#pp==lElll#/#ppA=#lSlll#/#=kkPkllll#/#=kDkE#lAl###/#kkNkAkYgggNgN!/#kRkAkT#ggggA#/##########
pr,kd,ld,gd #########!##/####pppppgg#/####pEpNp@=#gg#/####pR#p=#ggW#/#llllO=kk#ggE#/#lllRlEkkk#gPgM#/#ll==kkkYkgHgW#/#===kkTkUkT#gTgA#/############
pl,kd,lu,au ###########/#aSaAaY==lGlElLlS#/#aa@aaAaUlllOlG!/##a###pL=ll#/#kNkkkApp=ll#/#kHkk#pPppp=#/#=kEk#pCpFpp=#/###########
pd,kr,ll,ad ####!######/#lClAlIaaaa==#/#lAl@laaa==p#/#ll#aTaBa=pp#/#lElN#aE=pRpGpp#/#ll#aY=pRpAp=#/#lUl=kE###pO##/#llkkkkkkVkW#/#==kkkkBkOkB=#/###########
pu,kr,al,gd ###########/#aJaaa#ggg##/#aOaaaaggg##/#aGaNaa#gBggg#/#=aYaHa#gOgPgBgO#/###a###gIg@##/#kkkkCpRppGpOpT#/#kkkkU==ppRp#/#kkkYkTkS==p=#/####!######
pr,kd,au,gd ############/##p==aTaAaaB###/#pppA=aaOaaRaAaT#/#=ppppaOaaaEa#/#==ppp==aaR=#/####pS###aaA##/#kkkk#ggggg#/#kkkk#ggTggg#/#k@kkFkAkTggVggTg!/############
pr,kl,ld,gd ###########/#ggggggpp##/#ggCggg#pNpG##/#gH#g###ppO##/#l@lDllllpppR#/#lOlUlRll#pppU#/#####lO#ppHpM#/#=kWkOkRkMkppT=#/#==kGkk#pT==#/#######!###
pl,kr,ad,gu ############/#=aCaaaaaaa@a#/#==aaGaNaaDaEaWa#/##aa##aD###aO#/#kkkkkgWgOgLgOgD!/#kkkAkT#gNgEgggE#/#k####g#g###/#=pNpppppppp#/#==pIpIpppppp#/############
pl,kl,ld,ad ############/#aRaaGa#######/#=aaIaaaaaOa=#/##a######a##/#lllllllllA=#/#lEl@lMllDlOlCl==#/#lL######l###/!pPpXpEpHpIpkkkk#/#pNpPpSp==kNkYk=#/############
kl,ld,ar,gu ###########/#aaaaaZaEaF###/#=aaaaPaEaT###/##aB###aNaO###/#kCk#llllP==#/#kkkllRlO==g#/!kkkllM==gYg#/#=kT#lElMgIgVg@g#/#==#==ggg=#/###########
pu,kr,ld,ad ###########/####aaaa###/####aaIaa###/#ll=a##a###/#lMllLlkkkEkYk@#/#lBllLl==kkYkR#/##lH#lM#=kNkOkY#/!pGpUpSpHppApA=k#/#pppMppppW==#/###########
pl,kd,ll,au ###########/#aSaAaC#l#####/#aLaOaO#lT#####/#aaaBlBlllll#/#a==#lNllll#/#a=p####l##/#ppp#kkkkkE#/!pEpVppkEkOk@kR=#/#pTpFpO#kEkEkB==#/###########
pl,kd,ar,gl ############/#aaaaaHgTgRgg##/#aaEaR==g@gEgWgE##/#a####gDgF####/#pBp==kkkkkk#/#pApHppkOkkPkUkk!/#pCppp==kBkYkAkW#/############
pr,lu,al,gd #!##########/#lYlY#aEaaa==g#/#lNlAlTaAaa==gg#/#llD#aaagPgggP#/#ll#aRa=gIggO=#/#ll#=pO##g###/#ll#=pppSpWpEpD#/#lllSppppIpNp@pU#/############
kd,ld,au,gd ############/#=aMaWaaAakkkk#/#==aaa#kkkk#/#g=aaa#l=kSk#/#gggaaaTl==k@#/#ggg==#ll=kW#/#ggOgg=#llllB#/!gSgNggggElFlllR#/#=gEgOgTg#lHlTlIlO#/############
pu,lu,au,gl ############/#gPgEaaaRaAaFa@aIa#/#gLg==aaJaaIaGa#/#gEgggaaaaNaa#/#gAgAgg=aaaaa#/#gDgH###p##a##/!pppUpGpSp==ll#/#=pppUp==lll#/#==pppllOlll#/############
pu,kl,al,gl ########!###/#aHaOaPaaa#kGkCk#/#=a@aLaDaAaWaEkkk#/#==aWaNaa#kBkk#/####aU#####k#/#ppTpFpO==gPgSgg#/#ppppPgggggg#/#pp==gEgWgggg#/############
pu,kr,ad,gu ###########/#aaaaakkkTk@#/#aaa==#kkk#/#aAaSaA=pBpWkkk#/#aT=pDpUpD###kE#/#==pTppLpgWgAgN#/#=pEppp#gHgLg#/#ppppp#ggEg#/#########!#
pu,kl,ar,gl ############/#aaaaaaaaYaLaL!/#=aaaaaaNaLaLaI#/###aN###aUaF###/#kSkEkEkMk#ppApRp#/#=k@kTkkkpppp#/##kG#k##pppp#/#=gggg#pppp#/#==gNgHggppp=#/############
pl,ll,ad,gr ###########/#l@lMl==aaaa#/#lWlIlTl=aaaa#/#lJlTllll=aaD#/#lOlTllll=a=#/#lY####l#pN##/#gggggSpPppp#/#ggggD#pOpOpp!/#=ggSgS#pTppp#/###########
pu,kr,ll,au ############/#==aaEaaTa@####/#k==aGaaPaN####/#kkkaGaaa####/#kk#=a=ppOpEpN!/#kkWkOlNlpPpppApN#/#kkS#lElO==ppTp#/#kk#lMlEllppp#/#kk#llll==p#/############
pu,ku,lu,gd ############/##kPk@kkIgCgggWg!/#kPkAkYkk==ggEg#/#kkYkkkkD=gPgOgP#/##k###k#lD=gE#/#pIpplDllll==#/#pBpp==llllE=#/#ppppL==llll#/############
pr,lr,ad,gl ###########/#gUgggg#aaNa#/#gAgIgDgg#aaIa#/#=gAgCg@ggaaWaS#/#==ggg#aL###/#####g#lPlOlH#/#=pppp#lOlFlA#/#==pppplPlF=#/#######!###
kr,ll,al,gd ############/#aLaTaaaaaaaa#/#=aCaOaRaKaaaa=#/#=aF######a@##/#ggAllllllll#/#ggLglllllll#/#ggLgO==##l#lT#/#gEgEgMg==kkkk#/#gIgNgTgEggkkkSkT!/############
