2305843009213693952 2301339409586323456 -21106644172 21106643627 179672338295 7230800191793562052267 92790521610064 87209474088632 -12680865062198 62327702801998
6378137000 6356752314 89961913828 89961673828 -685611435 57672462 242645621898857 241960010616282 89961834436486 -229494012555
2305843009213693952 2301339409586323456 -89999641488 89999641489 -179999998468 7236946949081977112831 359458245161848 180541756349322 -30072458128997 -541752868365
6378137000 6356752314 9344409449 -9344409449 179912060412 20003217637526 8498438941919 171501561058081 67923194100906 19822672045732
6378137000 6356752314 -62927538692 52687095020 101089270894 15499547253178 66687216505599 43620989711515 -28880199122541 49395467796545
6371000000 6370999999 89999999999 89991292678 81 968209920 179999999919000 180000000000000 89997097558667 81000
2305843009213693952 2301339409586323456 43490029929 -43490029588 -179999999325 7236946935414449213911 359999848434759 180000151565241 76631696587573 -179999433349673
60268000000 54364000000 87789413134 -68364120872 113531643738 156276658224033 71159199106769 174230747605016 43135466409144 106702910435085
6378137000 6356752314 89999998185 44821076392 54001160365 5036905018043 125998838171857 179999997926334 74964698265607 54001156360223
6371000000 6371000000 11417987182 11409922911 4278799 1010734293 152520915475794 152521762233392 11415299098554 1426293353
6371000000 6370999999 89906867054 -71412357309 -103064427503 17950552371355 282794349422701 180284923944505 36209506540948 -102727871949469
6371000000 6371000000 37909357573 -37909357573 -180000000000 20015086796021 360000000000000 180000000000000 82090642427000 -180000000000000
6371000000 6371000000 -89999896947 89999896946 -180000000000 20015086795909 180000000000000 360000000000000 -30000103053333 -180000000000000
60268000000 54364000000 -38932848455 39564655903 179998152750 179575527954914 7242732621 179992699666444 28724490788796 6538052463
6378137000 6356752314 89998651756 -89998651757 179999985750 20003931458124 165795888992269 14204121764276 30123849886589 14203917882353
6378137000 6356752314 -922844470 922844470 -179396576715 19970335569341 270227247194979 269772752805021 -263965670759 -59799123589597
60268000000 54364000000 22892929493 -22892929493 -169939630957 177099084393203 321601444051073 218398555948927 56998507643739 -62858619059376
60268000000 54364000000 7662776562 -7662776562 162495205982 170924184680323 90000459355218 90000459355218 3829815567860 54328538595650
6378137000 6356752314 -37431763836 37431763851 179999999945 20003931456576 6573059 179999993426941 22810468001821 6158935
2305843009213693952 2075258708292324557 89999796577 89612628952 -1 17312560281512160680 180000000001001 180000000000001 89870741317067 -999
2305843009213693952 2075258708292324557 -47459997164 47459997164 179999997977 6886585113124605724274 9257150 179999990742850 19801146631714 7909109
6378137000 6356752314 40057008534 -86613832672 -98844898541 14486792178554 184410003379898 276024362256645 -3464755174330 -3031281612459
6378137000 6356752314 -84663000365 84663000365 -179964648223 20003816100688 321082256143784 218917743856216 -25887314903426 -37155843438857
2305843009213693952 2301339409586323456 -8616357873 8640393127 179967026878 7235925113841791644286 5088575802134 174911100658501 51173105057299 7020515071639
2305843009213693952 2075258708292324557 -1854770 156075986 179997583419 6881557786182186266625 7838878516 179992161097929 63690701000955 13444863042
6371000000 6371000000 -34099547887 34099547887 -180000000000 20015086796021 360000000000000 180000000000000 25900452113000 0
6371000000 6370999999 86281897894 -86486855464 -179999999998 19992296552485 180000000034260 359999999963744 26350217088508 -33088
2305843009213693952 2075258708292324557 -72502522158 72502911531 174045118254 6845979830744697660863 89419755296028 90445073233434 -31725121465984 76267623723265
6378137000 6356752314 89999999214 -89999999215 -179999999998 20003931458129 180000001570000 359999998428000 30125166017657 -1570000
6371000000 6370999999 4816196271 -4816202254 -179999999983 20015086129168 180161466954402 359838533044178 -55183457857926 -244915614322
6371000000 6370999999 89999998341 -89999998341 179980303521 20015086794386 90009848239500 90009848239500 30000000005746 89990150802676
6378137000 6356752314 20655438094 20655438071 45216 4711831 90030956077830 90030972027647 20655438086335 15072000
6378137000 6356752314 -89846496281 89846496280 179998457932 20003931238708 108079506210824 71920492645824 -30173056408426 107994215584255
6371000000 6370999999 -86390067508 87744863224 -179999999999 19864440384167 359999999998336 180000000002663 -26841666084693 -1608
6371000000 6370999999 -3305 3306 179999999975 20015086793163 56285909349284 123714090650716 28730249037015 55236151067850
6371000000 6370999999 -89999999287 -89991324962 2065564 964540932 2065733782 169782 -89997107845333 2065224519
60268000000 54364000000 -89999930599 -89999930600 142608133027 153316520 161304206202820 18696073175846 -89999968773717 26735859579132
2305843009213693952 2075258708292324557 89999995307 -89999172572 -179938994734 6886548323566782797928 359938646752883 180000347982826 34090472349981 -179938646748931
2305843009213693952 2075258708292324557 3704706 6719787585 24106782554 992834446860030544610 76759717936659 78202327345392 2319197220747 8008313450544
6378137000 6356752314 -38348983874 38349107650 179524956602 19983106391535 86168861267921 93829682184233 -15372176849082 63458114965470
6371000000 6371000000 -89917473662 -89734602018 5 20334399040 7256 2256 -89856516447333 3083
6371000000 6370999999 -82827609450 82827609451 -179999999998 20015086794336 350121150771944 189878849229439 -22927310993754 -9283795256367
2305843009213693952 2075258708292324557 -85226869377 85223138308 179999999923 6886418679959577586463 179999997350190 2647748 -39968608416022 179999997152956
6378137000 6356752314 -89999620809 66475918562 -169103061612 17377916605009 190897102404077 359999820303843 -38016851245217 -169102841337254
6371000000 6371000000 -90000000000 88002757267 180000000000 19793003536833 180000000000000 0 -30665747577667 180000000000000
60268000000 54364000000 44937956170 -4288189624 -11378674341 45550745222992 196933610040864 192531700906690 29566462834766 -4675426017835
6378137000 6356752314 -729974 3769940572 -131877918344 14668158979538 275074905578420 266586233667581 3538686434653 -43809993987653
60268000000 54364000000 26232660578 -26232660578 -170762991750 177581533255981 324269558566925 215730441433075 60292856565327 -66699729284310
6371000000 6370999999 -6098721790 3674939584 -179996268385 19745574192887 180088056440477 359912261519137 -65290655196065 -180928346913
6378137000 6356752314 23148035305 58736623207 62295404547 6243135266592 33703599017092 78884562349484 38198292245969 13062814847736
2305843009213693952 2075258708292324557 -89999997590 -89519698536 -145283972424 21477153248581876506 214715863849741 359999836267988 -89839902005526 -145283644957202
6378137000 6356752314 89882656510 63312888724 174047137387 2991741459630 5928743337155 179972994144838 81187620787683 173993080249353
60268000000 54364000000 0 -635987222 -164611682122 172725617853178 236602568175577 303393075193156 -31037013790045 -50523516513487
6371000000 6370999999 9321213 -9321214 179999999973 20015086792971 117440928117377 62559071882624 -23516458479917 56950767146730
6378137000 6356752314 40128600324 -40128600324 -177851900092 19840524448390 269456595171344 269456595171344 18703625381061 -65324674036274
6378137000 6356752314 -515 -1812 179396494371 19970326399670 91129730807256 88870269192745 -981650405324 59794024290047
2305843009213693952 2301339409586323456 -87595866649 87595866642 -179985119630 7236934269986267989562 269914332160202 270085779275989 -30047102030098 -88689208157215
6371000000 6370999999 10633861042 10633861042 -11857473616 1295768687505 271097830132887 268902169867113 10683518469007 -3952275954571
6371000000 6370999999 0 91447 179998599591 20014930745990 86263803031326 93736196967557 3235052246198 59946718036905
6378137000 6356752314 -87329880774 87328201049 -179676154895 20002307856767 263201556860672 277093979623208 -30412206177340 -95238904033674
60268000000 54364000000 65836105977 -65836105978 -176530223259 179814793337619 206923101532657 333076898466253 5756191997238 -22199679337026
6371000000 6371000000 89999983750 -89999983749 180000000000 20015086795909 0 180000000000000 30000016250333 180000000000000
6371000000 6370999999 -6399526469 -56220232667 128978923738 11649771808956 153449189786393 53027910335817 -36891291660337 18660118165667
6371000000 6371000000 -1267 -19657492 179999996011 20012900841711 179988373993884 11626006801 -59993446304735 20131515474
6371000000 6371000000 20006951662 -20006951662 180000000000 20015086796021 0 180000000000000 80006951662000 0
6371000000 6371000000 -11450011120 -11451266654 45 139609011 179997987321697 179997987312763 -11450429631333 15000
6378137000 6356752314 -89999999993 89996353078 179998248275 20003524119791 179998248271638 3362 -30126391659734 179998248271638
6378137000 6356752314 28525445637 -28526552558 -179540579075 19984391894810 239548995362515 300449986498014 -8543933646241 -48882422602783
2305843009213693952 2075258708292324557 -89999995261 89999995262 -179999999733 6886585113079894250261 359998735122590 180001265144375 -34090117534513 -1264877328
2305843009213693952 2075258708292324557 88899539448 32694526216 145301377161 2385821444552874073639 34236742445753 179205598880727 72942223574913 143728511690986
6378137000 6356752314 -3514997881 -3490266809 31100469 4406849787 51643775491535 51641875427048 -3506754306982 10367004448
60268000000 54364000000 -89999968292 48271328345 -144704912984 133987421907938 215295102952224 359999971112882 -49784915665260 -144704873943523
6378137000 6356752314 5289289962 5289284008 74105446154 8208646751472 86014171967099 93985835891215 6473964034157 24683210253385
60268000000 54364000000 47963843514 47963945226 90350 122499509 33259622303209 33259689408234 47963877418015 30116631
2305843009213693952 2301339409586323456 89999999994 -89999999995 -179999999999 7236946949081978940297 180000000005000 359999999994000 30072818197836 -5000
6371000000 6371000000 848504379 44323298576 -97343136772 10524674430883 314611501340622 264248333913746 22336950752815 -23747586571066
60268000000 54364000000 -36786890263 -28573642715 -15172789871 15755428034537 294670952282366 302926126233334 -34325614074979 -5329780103067
2305843009213693952 2301339409586323456 -89999999998 -84502697542 -49379883534 221665435859961053576 310620116450226 359999999984153 -88167595157741 -49379883502322
2305843009213693952 2301339409586323456 -17536987914 17536988642 179639255513 7229533754366573867383 89994450683461 89997872513056 -8664455393700 61039123688608
6378137000 6356752314 6368342669 -6361984453 -179986050309 20003210542894 358680236111081 181319747656606 66407816607355 -2844701751349
60268000000 54364000000 -88625740236 88625052921 179999999936 180182154671113 179999992449636 7546591 -35703328135507 179999992302815
6371000000 6370999999 -89998050123 89998050123 179999999999 20015086794450 89999999999500 89999999999500 -29999999986685 89998874237489
6378137000 6356752314 46448514301 -46448514301 179597897358 19989009798289 74963776960203 105036223039797 31232603992337 77518738155871
2305843009213693952 2075258708292324557 24497496291 -24497537160 163346081878 6571867831769332197616 90046387251910 89980899324484 12159734720481 56158051553770
2305843009213693952 2075258708292324557 -89999624543 89999624541 -179999951865 6886585113034395624651 186356177007558 353643856990192 -34090590187394 -173643790305193
6378137000 6356752314 89999999982 -89999505301 -179969564893 20003876205351 359969563785555 180000001107445 30125332969700 -179969563785550
6371000000 6371000000 -5534533 5534532 -180000000000 20015086795909 180000000000000 360000000000000 -60005534532667 0
6378137000 6356752314 -35291071357 35291074225 -179506850789 19981489579023 270965665796085 269034454106658 -16096966789534 -64110834988206
6371000000 6371000000 -34278285130 34278285131 -180000000000 20015086795909 360000000000000 180000000000000 25721714869667 0
6378137000 6356752314 194417591 194417572 -150553304116 16759235441617 270750806284275 269249193710838 704101260804 -50182843109042
6378137000 6356752314 727778 -71232039564 -9208057332 7934560471212 183127234367322 189732584462413 -23867297904580 -1376210605441
2305843009213693952 2301339409586323456 -60134 8008836491 41965359548 1713523953858000792918 78158334644910 81234697190704 2895070597561 13902435432350
6371000000 6371000000 66835841892 -66835826986 -179994537911 20014847876246 270394973546912 269600004709280 27519412921275 -77549716392613
2305843009213693952 2301339409586323456 -1430 261513 14 10540727733253308 3062578122 3062578122 86217667 4667
6371000000 6370999999 89997176136 -89846245213 179999999949 19998304041536 51954 179999999999046 30053134177527 179999999948044
2305843009213693952 2301339409586323456 -2204324929 2204592928 179648696635 7229880483281229734989 83420530314355 96579380591092 4595362956249 59548342537813
60268000000 54364000000 -80278633 80278665 -179999950361 180182955970144 359999834552633 180000165447367 63593265983266 -283707405
6378137000 6356752314 13058377823 32993584068 65778644034 6982341675620 59465255078349 88289532884050 22865877034086 19476281108496
60268000000 54364000000 86 -86 -164685402489 173075321746805 299072841297104 240927158702896 27307616992350 -51750643629551
6371000000 6371000000 -89999948935 89999938462 -180000000000 20015085631476 180000000000000 360000000000000 -30000054556000 -180000000000000
6378137000 6356752314 27466225404 26915936290 -108279707519 10276332380280 302121096050751 237434824912213 39662520211071 -34203127378014
6378137000 6356752314 -320925529 320925528 179430855626 19974042759124 109409817672364 70590182327621 -16947393956644 58424685839686
6378137000 6356752314 -89992702037 89993354789 -179999922836 20003858549772 359999214458111 180000862704832 -30118032811579 -785483488
2305843009213693952 2075258708292324557 86617299405 86616937296 162062798829 298713910231107308020 8984476164563 171016491538357 88767995068701 16392971930317
6378137000 6356752314 -34715766432 34715766432 -179599868089 19989155676993 306283395603615 233716604396385 7963384157020 -44705244054862
6371000000 6370999999 -60834063937 -60833614842 21328 49950459 1325854012375 1325835388551 -60833914238667 7109400
2305843009213693952 2075258708292324557 89934751093 -89934751093 179977223843 6886584518333467773415 90000292098796 90000292098796 34090092048143 89948397587696
6378137000 6356752314 -89999999962 89999999091 177221483101 20003931360950 177100315829690 121167271330 -30125167140059 177100315828568
6378137000 6356752314 9 -59116301102 -22291322794 6838568543626 192848090634181 205603671223379 -20068735030213 -4748239181144
60268000000 54364000000 87194338534 87627622881 0 504902469504 360000000000000 360000000000000 87338778035422 0
6371000000 6371000000 -22997846185 -22997851426 -62969128408 6390364258839 256543577776491 283456412926901 -26062745685442 -20809952104796
2305843009213693952 2301339409586323456 44501086226 44441314786 -23127 2402987747063290429 180015859596601 180015843394964 44481162453294 -7714254
6371000000 6371000000 -89999999998 89999999798 -179999818681 20015086773782 180000183132190 359999998186810 -30000000068667 -179999816867810
6378137000 6356752314 28 36 -141898385032 15796055966150 270000000094977 269999999907739 89145 -47299461677333
6378137000 6356752314 -61813337034 61813174486 179714192883 19996390460077 97479546835905 82518146681607 -29705052174231 80782807336561
6378137000 6356752314 -89834066620 89834066620 179999997149 20003931458240 93225329200 179906774670800 -29957975028283 93068372621
2305843009213693952 2301339409586323456 89999999633 -11341460557 -95479349079 4073158777187395617021 275479349006990 180000000373300 56307887833862 -95479348458627
6378137000 6356752314 -46271182999 46271182998 -179916315704 20003285047349 191561138677905 348438861322309 -71609745132436 -146736921328651
6378137000 6356752314 0 -640039 -179396494076 19970319588409 262668950544728 277331049427671 -6365628898577 -59595431509329
60268000000 54364000000 -89999999987 89999999987 -179999999998 180182955997608 332448974942563 207551025057437 -33999056875413 -27551025052737
6371000000 6370999999 0 0 179999999996 20015086794418 8139155740874 171860844259126 59014993208727 13778186206939
6378137000 6356752314 88240812630 -88241842291 -179981410838 20003805316981 200021939585674 339965836232616 28458159804024 -19684649608524
6371000000 6370999999 89999992089 -89999992088 179999999999 20015086794339 7912000 179999992089000 30000007917175 179999992087999
6378137000 6356752314 -67375498829 67375498829 179767172318 19998928048670 89999923242356 89999923242356 -27581428577001 77348116103045
60268000000 54364000000 81 -81 175733020865 179626322407201 14350523636725 165649476363275 60659845335783 22776559895734
6378137000 6356752314 65911353326 -65911353326 -179553148770 19989194760443 269908702355165 269908702355165 27239198840041 -76511491171965
6371000000 6370999999 37111601540 37111664609 10 7012953 7244629780 7244635814 37111622563000 3333
6378137000 6356752314 0 -9034489 -179835126296 20000460874578 195619379052391 344380620749809 -56635896232632 -24979113193565
2305843009213693952 2301339409586323456 -89999364787 85883527160 -179856510941 7070984433206141680360 180143511156525 359999977835527 -31451345442262 -179856487867166
6371000000 6370999999 -291 -290 -48 5339 271193489423607 271193489423607 -290667 -16000
6371000000 6370999999 -85314743667 85314743666 -179999999998 20015086794337 187837940986990 352162059014690 -34639221646829 -171746967894956
60268000000 54364000000 -11003096188 10925017030 -179999999996 180115448159145 180000000013484 359999999986519 -72139765994274 -33508
2305843009213693952 2301339409586323456 -89994618000 -89967944323 834417 1075570919283533331 1002778935 168361957 -89985726774338 624661451
6371000000 6371000000 3509047565 -3509047566 180000000000 20015086795909 180000000000000 0 -56490952434667 0
6371000000 6371000000 89999999981 -89999999980 180000000000 20015086795909 0 180000000000000 30000000019333 180000000000000
2305843009213693952 2075258708292324557 71676732850 83402678566 -99920697442 906654739618875610525 340964084162824 242089153384829 78018368214282 -10708839934535
6371000000 6370999999 53575803898 -53587662606 179999999994 20013768166284 179999982792241 17212588 -6420243207276 14995810
6378137000 6356752314 -86776216883 86776216888 -179764407092 20002558519528 270100650231748 270100599687074 -30070270265435 -88019032150004
6378137000 6356752314 -32870554034 32870554035 179504683238 19981291924030 77549687368113 102450312628974 -6551850683967 58178413392052
6378137000 6356752314 64187716473 -64187716473 -179816223844 20000814108025 315734630189319 224265369810681 46263199493716 -119224650276593
2305843009213693952 2301339409586323456 -16855860529 16855860528 -179881020272 7236136323008771757828 200714947621863 339285052378251 -66976987744826 -51397010351105
6371000000 6370999999 0 486175 43742553581 4863950036925 89999296844776 89999492002817 177016463 14580851193334
2305843009213693952 2301339409586323456 -12214028986 -12214028992 30 1204385091478 101522928317533 101522928311186 -12214028988000 10000
6378137000 6356752314 -89980829921 -86995010549 -80666515479 335295513799 278972768690351 359638788006583 -88996193123919 -79946467190304
6371000000 6371000000 34705582415 -34706127797 -179977076612 20012990451048 268335772978875 271651175279757 15311025119858 -63826065989118
2305843009213693952 2301339409586323456 -83809407315 83809407315 179962023514 7236864361481619582760 89999994848735 89999994848735 -29878698875018 86414439858193
6378137000 6356752314 89999999542 89999999542 54113111529 46538 62943444235500 117056555764500 89999999586255 17394228912658
2305843009213693952 2075258708292324557 48357089874 -48357089873 179626527398 6886425081939334494315 1736249908239 178263750091791 78036228465800 173456475168373
6371000000 6371000000 84817684590 84817686853 5584737324 56069410120 87218770839093 92780715493988 84823124856516 1860928335927
6378137000 6356752314 0 0 91934412330 10234091966954 90000000000000 90000000000000 0 30644804110000
6378137000 6356752314 -80440859263 81924474509 179775904205 19838216323182 1204406317091 178576214593948 -20988868864834 1110159568488
2305843009213693952 2075258708292324557 84856940383 84858664260 39227175470 154040857917980629799 70432413131200 109513714359661 85120974581699 12838335566715
2305843009213693952 2301339409586323456 89278892185 -40166527793 -128257282157 5247959070726751388230 307776510235487 180746716577279 47014084796253 -127166327402292
6371000000 6371000000 -87569599543 87569599543 -179999821415 20015085953938 270000089212179 270000089212179 -29970247009338 -88597419364200
6378137000 6356752314 -88131097940 -88149399101 -19741997444 71236190104 258514122430836 278245925609978 -88161592493999 -6508101383067
6371000000 6370999999 -89999852314 89999852314 179999999999 20015086794450 89999999999500 89999999999500 -30000000005731 89999914732948
6371000000 6371000000 89686292626 -89686292625 180000000000 20015086795909 0 180000000000000 30313707374333 180000000000000
6371000000 6370999999 -85015226852 85015226853 -179999999999 20015086794338 355901935003402 184098064997420 -25027392215518 -3916503755284
2305843009213693952 2075258708292324557 -60641419188 60641417844 179135060618 6885726740654313181283 174661271621375 5338728167269 -66535508591776 169322932457610
6371000000 6371000000 89999998956 -89999998957 -180000000000 20015086795909 180000000000000 360000000000000 29999998956333 0
6378137000 6356752314 89999937116 89999937116 141424202917 13259051 19287898541511 160712101458489 89999971313864 27105842454575
6371000000 6370999999 61200731936 -61200731933 179927899690 20011224574655 90031586259798 90031596157214 25981428460734 74424342126021
6378137000 6356752314 88619364645 -88619364645 -179985410057 20003911809671 269999993885158 269999993885158 30115442363146 -89194135034325
6371000000 6370999999 72812763618 -72812758189 -179999954657 20015085187050 292060695435043 247939261254177 35014777280686 -101479532207268
6378137000 6356752314 -90000000000 89996159427 -179432281217 20003502489358 180567718783000 360000000000000 -30126456694148 -179432281217000
6378137000 6356752314 89999814615 -89999814622 179999998040 20003931457459 179948141097441 51860860787 30124980022906 51858804605
6378137000 6356752314 27712420443 -27712420666 -179465333378 19977553128583 269854082484659 270145871754179 13341015644699 -62670372626752
6378137000 6356752314 -88693873644 -88693873644 14647490828 37190713136 97321863193726 82678136806274 -88703337913586 4870619957000
2305843009213693952 2075258708292324557 -89999617658 89999617655 179999872488 6886585112986315266441 167528608314436 12471292255821 -34090590401954 167528543384430
60268000000 54364000000 61075998082 -61075997941 179999996049 180182955845565 25209757 179999974790243 66206451815464 179999950325459
2305843009213693952 2301339409586323456 72423423150 -72423299158 -179999999755 7236941952032755265239 359999868454866 180000131544236 47708683110666 -179999830875660
2305843009213693952 2301339409586323456 -58157704888 58157704889 -179930684630 7236671816679940476599 338077015192287 201922984808360 19353905197 -18846469353397
60268000000 54364000000 95647100 -88166431395 145855753199 91944391622632 178863906406535 33988967956763 -34563185607385 646071210851
60268000000 54364000000 89999999520 89999992406 53199546750 8531923 123789245721355 176988792471354 89999997264948 47823925591062
2305843009213693952 2301339409586323456 631 -733 -179648437560 7229870984962118427939 269522104401832 270477895598168 -414678093788 -59881951177391
6371000000 6371000000 -76107320758 76400802227 -48546329479 17232947022044 335375460836804 334818491794120 -25530089608187 -21233834655570
6378137000 6356752314 757581 -123050958 180000000000 19990408956432 180000000000000 0 -60083590462418 0
6378137000 6356752314 23810346743 -23810472649 -179983191784 20003891442347 181744543940398 358255454376923 -36407660864342 -1870979136068
6378137000 6356752314 38388787782 -38388787783 179990623879 20003923343466 178864774252275 1135225747741 -21842915105507 1056395619478
2305843009213693952 2301339409586323456 -1087613890 1087613889 -179934384037 7236700400735765898959 190763908625134 349236091374870 -59398025075282 -18479537469568
6378137000 6356752314 -58797725580 58798212313 -179999996282 20003877240262 359999321782047 180000678227448 1336854837020 -586540650
6371000000 6370999999 441756893 -1932419020 -74231155077 8256925406758 267867551370633 268995741382271 -491447165310 -24734783255205
6371000000 6371000000 0 -17649838 179999964053 20013124219508 179883307230739 116692774798 -59993910934033 202068906907
6378137000 6356752314 -86337219750 86337219750 -179980968200 20003898024597 330501592751236 209498407248764 -26896757137953 -28526824091695
60268000000 54364000000 65798521 -65798520 -177509498598 179993236167928 351674021073434 188325978926566 62664752669707 -13932471763314
2305843009213693952 2301339409586323456 -89999999995 89999999994 179999999992 7236946949081978940297 179999999952000 40000 -30072818208884 179999999952000
60268000000 54364000000 7738232164 -7738232165 179698753271 180180179538819 178988382327789 1011617672213 -57474787851263 1438967973780
60268000000 54364000000 89924269249 -89924265351 -179974162117 180182933775762 302584381942809 237411004411371 34049806337869 -122534445537133
2305843009213693952 2301339409586323456 -26068903242 26068873814 179999999990 7236945768092493418711 179999998185660 1814339 -86014281859559 22554169
6371000000 6371000000 62798145813 -62822641917 -179999999991 20012362953533 180000009614867 359999990377127 2806311181000 -8336031
6378137000 6356752314 -89999783442 52032996819 97708849700 15768984002434 97708576484157 349271586 -42846262304631 97708376844860
60268000000 54364000000 -2416 68626154092 97472540684 93913793003418 23068274940554 100122888694498 32391821232311 12857754824517
60268000000 54364000000 2019357435 -2057001277 162375673547 170795336160928 98511621411013 81495667058295 -7133580815195 53703761497128
2305843009213693952 2301339409586323456 -86 41720095992 132694136565 4844628963113986167295 39487354481991 121654884944719 29924265303407 28201367137337
2305843009213693952 2301339409586323456 89989059278 89989059280 -688493 5301872128076 270871902242470 270871213749482 89989059278667 -229497639
6371000000 6370999999 -1671 1669 179999999969 20015086792521 112338374054324 67661625945676 -19217511128672 58027896624302
2305843009213693952 2075258708292324557 -89999974069 -89995269829 -152404049967 212543428753173030 207451153178220 359855203144725 -89998438576462 -152110195918157
6371000000 6370999999 -85003587002 85003587131 179999999966 20015086780102 1312805057065 178687194909121 -25004838701564 1254495086643
6378137000 6356752314 -62166552491 62166555583 -178994402552 19958883796867 270320320748532 270319273082220 -26276408245322 -74433741035687
60268000000 54364000000 89999999957 51844739125 -134835198530 42555834329816 314835198571085 180000000051469 77772688347373 -134835198429631
6371000000 6371000000 65096436237 -65096436238 -180000000000 20015086795909 180000000000000 360000000000000 5096436237333 0
6378137000 6356752314 -89999993402 89999993403 179999999982 20003931458129 118745047 179999881236953 -30125160161647 118745039
2305843009213693952 2301339409586323456 86092563707 -1833830295 -65290173892 3626038037228673198798 245238309175147 183556430386666 58190636488040 -59447073285443
6378137000 6356752314 -30209224 -61469563128 30630640360 7291640357606 164439011229465 145929774063875 -21156817596867 6137900513539
6371000000 6371000000 72887137050 72889162712 60980638611 1909445666660 60625442678396 119362865355568 74874654076484 19456475983476
6371000000 6371000000 46776776917 -46777124882 -179999999845 20015048104076 180017478600712 359982521286340 -13223105470416 -15549153282
6378137000 6356752314 -41691250473 28880800280 -134453995279 15698971561648 265429037061702 301713155851483 -29786811185113 -57103790916605
6371000000 6370999999 -25819288642 25819288276 -179997031622 20014789677165 269992798343695 270008494475260 -12584013330750 -62540066477560
60268000000 54364000000 -18861355069 -6707681797 -70341755271 72845477180269 267805289829078 286196263952294 -18036143801887 -24114486207314
6371000000 6370999999 90000000000 -88977113512 -179999999877 19901347006433 359999999877000 180000000000000 30340962168628 -179999999877000
6378137000 6356752314 -89972936119 89972936119 179999934407 20003931457844 13268624805340 166731375194660 -30098625690992 13265000978113
6371000000 6371000000 -89999205201 89999205202 180000000000 20015086795909 0 180000000000000 -29999205201333 0
6371000000 6371000000 -83888664809 83888654945 -179999999921 20015085699193 180048852514171 359951147564380 -36111336102171 -179947630998604
6378137000 6356752314 -84484397967 2758647908 154348562418 10861928848403 154141594174888 2413404637259 -62433065481184 149632122739882
6371000000 6370999999 -6613844463 -64568565047 -45860950534 7378241634314 199659369643594 231097264596509 -27316810386191 -8196547893718
6378137000 6356752314 -62814876489 62814876488 -179755018598 19998392088191 242470624634022 297529375369709 -39032945888293 -99252901274516
60268000000 54364000000 -146225 -72024 73836017482 77666263369056 90000046751822 89999876054154 -153714994 24612005827365
60268000000 54364000000 -89999916768 89999636091 -179999972986 180182628697349 180000035024714 359999991989269 -33999277020975 -179999964975247
60268000000 54364000000 12 -13 -180000000000 180182955996752 180000000000000 360000000000000 -63656226646052 0
2305843009213693952 2075258708292324557 89968371526 -89968369818 179943518282 6886583849071443269767 86153832146109 93891916555696 34092780290552 93821350518853
2305843009213693952 2075258708292324557 -22481709615 18078188735 -104640526164 4339011170214069381986 277837248202601 284626628470179 -11987585787173 -36312008060463
6378137000 6356752314 -160453948 -65829015926 172903871688 12660525449043 176829257225264 7741657556311 -38205351233161 2474649427274
2305843009213693952 2301339409586323456 -25112069612 24454032515 179929029146 7210452427090514810080 176088948517102 3890401721444 -83792537166939 32944632707964
60268000000 54364000000 31796296533 -31796296534 -171334833420 177892709146215 215031537815987 324968462183640 -25941258948561 -30573602816309
6378137000 6356752314 -70824086050 -55193399092 53055362152 3051197498929 83239890597563 34880388879998 -67890221032239 24692424584545
2305843009213693952 2075258708292324557 -89952743537 -14011900071 66608550786 2983106789326641078038 66625695728847 49398709208 -67351895926034 66519731634043
6371000000 6371000000 88011003238 -87971482252 -180000000000 20010692262881 360000000000000 180000000000000 32002170424000 -180000000000000
6371000000 6371000000 23452432614 -23452415787 -179992659193 20014337963764 270141702033199 269855376417763 11593812819866 -62133647777903
2305843009213693952 2301339409586323456 65565153229 65687322056 291731 4921327436107506564 56368063933 56633793899 65605876299213 96939024
6371000000 6370999999 -29272084173 29273892255 -179999989628 20014885742387 359713304941667 180286700129883 30726682786398 -288831487966
2305843009213693952 2075258708292324557 -89670137463 89670291141 -179999999710 6886578241313217190655 359999880371614 180000119684144 -33677187805461 -119091494
2305843009213693952 2301339409586323456 89993908798 65144379695 -4808159487 1001660473945046578447 184809262348666 180001215361273 81713348440093 -4805755875133
60268000000 54364000000 -89999997138 89986001183 179997068381 180166635174510 179997067781569 599480 -34004869393683 179997067781454
2305843009213693952 2075258708292324557 -50965830 -50965829 -16 644737246091 272898126248389 272898126248403 -50965829667 -5333
6371000000 6370999999 -90000000000 -47711989145 -15981839612 4702212265344 344018160388000 360000000000000 -75903996382615 -15981839612000
60268000000 54364000000 50553075075 -50553063922 175235153800 179488965264484 24239414558139 155760591028582 68100852008515 119850775522235
2305843009213693952 2075258708292324557 4876324 -4875434 -162000007435 6519617811392836602517 270246075039376 269753924946340 239223463729 -53999809331774
6371000000 6370999999 -81565566269 81565568055 179999999980 20015086595855 94077662679 179905922317544 -21565577416510 87606302135
2305843009213693952 2301339409586323456 -2 1 179648454863 7229871681321594514249 90570801379015 89429198620985 -495293785926 59881589486617
6378137000 6356752314 -62439510676 63015153422 -179720029140 19938472029279 349712166207529 190492279064110 -2901690932049 -8877610663993
2305843009213693952 2301339409586323456 -484264 186527111 -179999999374 7229488956193007403914 359999933171963 180000066828390 60010469607983 -115436252
2305843009213693952 2075258708292324557 4934760528 -4934760529 162433375339 6536859336578799783651 101452069134465 78547930865881 -8484048813353 53160747830531
60268000000 54364000000 81724661794 82378430175 150344777261 17878136880363 14341392617600 164412570778949 86461362127805 20954843434637
6371000000 6370999999 -89943700066 1102501187 -157664704004 10135926522536 202335717474422 359978600216897 -59667210037698 -157627725741071
2305843009213693952 2301339409586323456 -544 544 -179760012340 7233649218599298278297 316936402200376 223063597799624 39311713762130 -49718513038869
6378137000 6356752314 30559715960 83859534806 -134462929862 7110393433035 355109752981424 223202253898375 51795196368323 -2862801991510
6378137000 6356752314 15298325134 -15298325135 -179946849954 20003670704696 185241789935911 354758210064064 -44637059553152 -6360168803651
6371000000 6371000000 77728270258 57840660602 36755134771 2600099540527 126626656052884 161308635101801 71975709474280 20594624143570
2305843009213693952 2301339409586323456 90000000000 -89999999992 -179999997720 7236946948799715777243 359999997720000 180000000000000 30072818206206 -179999997720000
60268000000 54364000000 -14391057971 61844636943 -137932834381 125525015798820 337388786746082 227229601604023 29874013801721 -15844713293839
6371000000 6371000000 88685415468 -88685415394 176649056345 20006539710953 91674975961708 91675086233800 29978496090595 87566434313763
6371000000 6371000000 90000000000 51418365801 164544025328 4290081984585 15455974672000 180000000000000 77139455267000 164544025328000
2305843009213693952 2301339409586323456 -83034030938 -18717913875 -135937279447 3072309740416659840984 222661599518838 355013168216191 -69212833299985 -124999799529636
6371000000 6370999999 -89999979336 -89999979336 -129956805584 4164172 205021597208001 334978402791999 -89999989260107 -29446529903428
60268000000 54364000000 -19128795999 19128796002 163171183170 171617389074192 89993370903613 89993378374900 -9536648249131 55429198920800
6378137000 6356752314 395636 -395635 -179793766390 20000005715942 340002489238836 199997510761164 54590902702787 -30608077066585
6371000000 6371000000 -7732 -1712616086 -94230716385 10477767046574 268282706631793 270126678467201 -894881153132 -31398160287873
60268000000 54364000000 57185630327 9793046438 -170587294454 118208016399620 350752665003916 185426960835079 84594995097880 -108634812429896
2305843009213693952 2075258708292324557 28247703835 -28247837391 -175048120838 6858474151882043626354 198240744401592 341759235591564 -36689095335621 -17771276946351
6378137000 6356752314 63776957069 -63776957069 -179999651943 20003931447059 359925356529798 180074643470202 56470580389639 -179883224208020
6378137000 6356752314 66368434264 -66368563081 -179740557522 19997745440886 268913990699599 271070383048808 26932306392967 -75892485171408
6371000000 6371000000 -77328951751 77328951752 179999993181 20015086629699 89961691464847 90038301882227 -29189242016923 82745492829735
60268000000 54364000000 -89996263998 89996263998 179999621252 180182955993219 17745684339209 162254315660791 -33994626292379 17744794264293
2305843009213693952 2075258708292324557 7362200 7455869 158215230228 6367300380732204193179 89818383190494 90181613714306 176076034700 52738302448834
6371000000 6370999999 57284859814 56314836427 4929644029 318853081168 107692048895885 111817902555846 56983216385764 1671394921907
2305843009213693952 2301339409586323456 41732 -41733 179710958099 7232163549367572190290 124684920418282 55315079581718 -29576914614582 54838631827153
2305843009213693952 2075258708292324557 67623363183 -67623370470 179999999998 6886584803214668269418 179999999984293 15707 5030169381636 13085
6378137000 6356752314 30353063428 67121779667 -141896711615 8733402832751 345806626662600 212898666004919 55368771349867 -10936989993262
2305843009213693952 2301339409586323456 59860597548 5459490410 -56498697931 2774440244488082735659 242825832524070 206703155389467 44964163019673 -29367986599965
6378137000 6356752314 89837918054 -89790030969 16003685190 19962773483010 170961401205513 173034562841167 30087641635265 9023720581362
2305843009213693952 2301339409586323456 0 -2469967 4524634525 182091918751789022972 90031187845203 90031090267927 -824086500 1508211507506
6371000000 6371000000 89998595316 89998595316 -14909807958 40530966 277454903976785 262545096023215 89998605865130 -4957400457793
6371000000 6371000000 5679273457 5679272878 -34560 3824575 269035454597204 269035451177154 5679273264000 -11520000
60268000000 54364000000 -89996474009 89996474010 -179999910556 180182955996200 355686088291637 184313912934141 -33994678894102 -4313704391324
6378137000 6356752314 89999999985 2228198558 107472027386 9755583040830 72527972613370 179999999985633 60861894347490 107472027360940
2305843009213693952 2301339409586323456 229 500275393 11049627071 445133652393282105507 87401606110453 87449996746006 167684892998 3683125801741
60268000000 54364000000 79 14636395467 47353012567 50918240290217 73435724201166 79976920534338 5564437912097 15506308377836
6378137000 6356752314 -87974708913 87974708898 180000000000 20003931456565 180000000000000 0 -32165463974389 180000000000000
60268000000 54364000000 647 -571 162366761782 170789543003564 89892257454619 90107742545381 103441405770 54122214359727
6371000000 6371000000 -73144027990 -73144027995 -45590078273 1434509665083 248089827245425 291910172713545 -74250113474502 -14850175619642
60268000000 54364000000 88015452817 -88015452817 179326850822 180169098204032 90006627448732 90006627448732 33970265900737 88442839392758
6378137000 6356752314 2497477017 -2497477017 179954950264 20003744128105 4288558579417 175711441420583 62303919825181 7976075182111
2305843009213693952 2075258708292324557 -89809122252 -89809122248 104553841235 13502461941263951367 142276766279393 37723232791843 -89872830121864 28964590452452
6378137000 6356752314 -359 -1079004405 670958416 140758603704 147956175334248 147949857266822 -359676109693 223629459513
6378137000 6356752314 131 -131 179629042985 19991231493757 37951276655522 142048723344478 43179924483033 46714307584064
6378137000 6356752314 -89999894701 64784263358 -79963442346 17189250105931 280036776902978 359999756469150 -38583013133025 -79963140061481
6371000000 6371000000 68 -73208824740 17261465274 8226861643325 174883437086858 162018339508071 -24557200207947 2344812835375
6371000000 6370999999 90000000000 -61116160348 163370338332 16803350362750 16629661668000 180000000000000 39627946559195 163370338332000
2305843009213693952 2301339409586323456 89999992229 -89999992229 -179996037621 7236946949100632003539 269998018834376 269998018834376 30072818203437 -89998014318701
2305843009213693952 2301339409586323456 89999999035 -89999999034 -180000000000 7236946949081978940297 360000000000000 180000000000000 30072819173112 -180000000000000
2305843009213693952 2075258708292324557 -60906790310 60876484509 169898100285 6770669014705889337750 93678607833945 85591885505263 -30645021753437 72136218249368
6378137000 6356752314 53820782139 -53820822676 179649819575 19992613182654 101366072210369 78634202886804 17652239533929 62832460050780
2305843009213693952 2301339409586323456 -50089708900 50089709950 -179645307531 7230695685747788410562 270050177743403 270048725636191 -22572595703153 -69512348360674
6371000000 6371000000 48431336630 48425750297 -44802860001 3257513330710 287128413264252 252851162613756 50395718135487 -14729900885666
6378137000 6356752314 -89999999829 -89999999753 7442 8489 24186500 16744500 -89999999803667 3120839
2305843009213693952 2301339409586323456 -2081846906 -5206749838 104173538226 4181811177307172498008 95887449458200 86537064260488 -5068052513937 34581804461060
6378137000 6356752314 81996893802 -81996893801 179986586880 20003914851417 9162942967502 170837057033646 38070617111002 169925706405169
6371000000 6370999999 89999999996 -89999937888 -179999926501 20015079888355 359999926496266 180000000004734 30000020712508 -179999926496266
6378137000 6356752314 -89999478895 89999478895 179999999995 20003931458241 52061236753 179947938763247 -30124641758501 52060960337
60268000000 54364000000 2820383983 -2820383983 172042924702 178250798665610 27449403454076 152550596545924 55521543946721 38930395597519
6371000000 6370999999 89999852608 10208950390 36812528590 8872346786609 143187455504907 179999910262140 63402904799774 36812368107445
6371000000 6371000000 36881167306 -36881167306 -180000000000 20015086796021 360000000000000 180000000000000 83118832694000 -180000000000000
6378137000 6356752314 -22283658985 -89924371942 132520851805 7542465432549 179939609694200 47456117784174 -44949785958259 32714364134
6378137000 6356752314 -89999999955 89999999954 179999999999 20003931458129 179999999954000 45000 -30125166854950 179999999954000
6378137000 6356752314 26854205145 -12465777409 24380523374 5086487837156 145693561869237 148985844004180 13949426943756 8773670870900
6378137000 6356752314 83477237685 83477237702 59 2041 21518619555980 21518619614599 83477237690667 19667
6371000000 6371000000 -89998070575 89998073177 180000000000 20015086506691 0 180000000000000 -29998071442333 0
2305843009213693952 2075258708292324557 -6202107630 6202113352 162085479214 6523049868101996237837 89943033290396 90056456716185 -3045916193471 54130974363089
6378137000 6356752314 -14831861587 -14831869230 113363653741 11997892868859 111336943310618 68663061838158 -24485322050818 36884527552245
6378137000 6356752314 -89999980899 89999677625 179999999649 20003897584361 179999999626893 22107 -30125287911739 179999999626893
6371000000 6370999999 -18433755174 18433755174 179999999983 20015086793881 39364302068204 140635697931796 28495556900321 38681508915149
2305843009213693952 2301339409586323456 -69706043926 -1034140241 -85577574387 3518230588044682880989 273734338615885 339711208442278 -53944905651281 -55553011927735
2305843009213693952 2075258708292324557 4081753542 -4081753570 162037000394 6521105130995449184760 90000707023986 89999439427066 2040054770535 54058251534295
6371000000 6370999999 90000000000 -89848407943 -179999999999 19998230526789 359999999999000 180000000000000 30050530691526 -179999999999000
6378137000 6356752314 -89245191226 89245259405 179992022965 20003920415176 34116660907202 145879832767238 -29494625652511 33873376341557
6371000000 6371000000 200395 47845897483 -137820693497 13323796741795 328706440938800 230710520016636 33271320964745 -23506251648475
6378137000 6356752314 -86302295519 86302295519 -179960989627 20003790988233 271223276901864 268776723098136 -29976060953588 -86625381710963
6371000000 6371000000 -99615 99614 180000000000 20015086795909 180000000000000 0 -60000099614667 0
2305843009213693952 2075258708292324557 19323618531 -19323618531 -178565145648 6884223168868728524392 355079344392146 184920655607854 77816299306356 -18046387392578
6378137000 6356752314 80858654012 -80858654013 179919881775 20003338964681 123532641222153 56467358787223 24768273512448 52566196748062
6371000000 6371000000 -89999995300 89999995299 180000000000 20015086795909 180000000000000 0 -30000004700333 180000000000000
60268000000 54364000000 88403580596 88403769404 -9 220112221 359999923908045 359999923899048 88403643532001 -3000
2305843009213693952 2301339409586323456 -72149958279 72148232955 179892044908 7236255977152137762212 116421456156532 63567768087887 -36539098095729 105324407111482
2305843009213693952 2075258708292324557 86536187518 -86536187518 -179999866931 6886585113104294185680 359993521521244 180006478478756 38374282286054 -179993183744312
6371000000 6370999999 107793826 -107793825 179999999972 20015086792871 65815658308078 114184341691926 20838063602441 57704967666590
6371000000 6370999999 -51975772632 -64834162772 34017311633 2396274922787 139634329459611 110249600904297 -57167229632553 8590515836062
6378137000 6356752314 19378185100 -19375852283 -179501917817 19980911622237 299856352019897 240142227194994 34999736086363 -66142415162950
2305843009213693952 2301339409586323456 -50799377975 50799377975 -179804415379 7234756549536150812836 298420238653219 241579761346781 -7266880294920 -50096180657200
2305843009213693952 2075258708292324557 -89974642097 89974642096 179991557776 6886585031343608800850 102138298344009 77861691150711 -34096788047179 102118800502675
2305843009213693952 2301339409586323456 -89999985566 -89578336777 11 17002272607724800393 11000 0 -89859435982921 10999
6371000000 6370999999 17584731325 -23752746972 6452196143 4649575832340 171125549192010 170754149810970 3804348023584 2134295592075
2305843009213693952 2301339409586323456 -308227860 308294647 179987020830 7236934626886830139904 2116419173206 177883580813567 59698753901464 3625600849730
6378137000 6356752314 72201565408 -72201565407 179959972506 20003783567671 12503782800947 167496217199743 47490130279429 163919458584139
6371000000 6370999999 60935 -66684489686 14340078706 7500292696520 173906982077001 164444180308133 -22349959102907 2515438280487
6378137000 6356752314 19894531 -73971818510 907198029 8214609475471 179738218040674 179054789525851 -24728436560165 119873017558
6378137000 6356752314 -4 4 179999994628 20003931458238 510436336 179999489563664 60124799523818 883794048
6378137000 6356752314 89999980215 -89999980215 -179999999900 20003931458241 331403241698900 208596758301100 30125184312244 -151403236170511
6378137000 6356752314 -86821948774 86821948773 179974299695 20003870490388 129984802614308 50015197364217 -32150918247873 128488655195940
6378137000 6356752314 89989340943 -89989340944 -179999914366 20003931457488 225425312075697 314574682468587 30117628927579 -45420880345951
6378137000 6356752314 -29017226810 29017226810 179998663706 20003931293414 145083791092 179854916208908 31232756304725 146487489762
6371000000 6371000000 -89999999861 89999999862 -180000000000 20015086795909 360000000000000 180000000000000 -29999999861333 0
6371000000 6370999999 89999188424 -89999188424 179999999999 20015086794450 90000000000500 90000000000500 30000000002523 89999531435878
6378137000 6356752314 69811465394 -69811465252 -179916321590 20003285123872 336364968116906 203635031714229 48217604159075 -148659088979230
6378137000 6356752314 -66070635629 1063158517 -73390382461 9369437108849 285558774956678 336926528461423 -49089279602410 -43682725444200
6371000000 6371000000 89998317978 -89998318026 -179999999958 20015086790683 180001471727249 359998528230751 29998317994001 -1471702306
2305843009213693952 2301339409586323456 -779 -49876283482 -92841049360 3693692746019153945949 220141304721755 272259882473738 -22977265366473 -20869570123712
6371000000 6370999999 -57707010900 57707010185 179999989725 20015086179340 97431745870207 82568245456709 -28849338486295 78646184254520
60268000000 54364000000 41423620161 -41423620160 -179600604417 180178075638135 358298410370405 181701589629572 83789379466826 -167706292341154
2305843009213693952 2301339409586323456 -38953979984 -38953979984 62109719194 1905078216721836010676 110738355737339 69261644262661 -42841428127043 20275039979403
6371000000 6371000000 28121357447 -52442341699 75048035859 11518499721704 142707759326867 118761706848182 -538830424898 20086987154368
60268000000 54364000000 -1220066323 1220066325 179990382327 180182953165886 32061707198 179967938292802 62697329036049 53321612201
2305843009213693952 2301339409586323456 89999506162 -89999506162 -179999998174 7236946949122111313084 323006313732751 216993686267249 30073214369526 -143006141055917
60268000000 54364000000 69510840499 -69510836042 -175375456982 179529204731405 315435593282938 224564395290003 49157977652181 -119326215392280
6378137000 6356752314 1906 -1906 179543460124 19984697116182 49178622027349 130821377972651 34577269041338 52526415142208
6378137000 6356752314 0 -1 179509500665 19981730043003 125611741512125 54388258487875 -30372049325952 54470868163488
6378137000 6356752314 -89999998602 75747713735 -178200031820 18412364780900 181799968352446 359999999821601 -34909122349046 -178200031616768
2305843009213693952 2075258708292324557 4519 -4519 169443162574 6759282846049834482138 36628034358266 143371965641734 47514458725061 43339154553642
6378137000 6356752314 -69816374614 69780733163 -179994383083 19999953367482 181032447610688 358969295139108 -50426597712695 -178599252571437
2305843009213693952 2301339409586323456 -21325211180 21325227452 -179672424153 7230803390756078029458 272661319886894 267338816317417 -8299176113642 -60840648809570
6378137000 6356752314 51541725103 -34665415434 175183446674 18090264860430 13286201043571 169982454472897 71762159877793 143553049818166
6378137000 6356752314 0 1005598447 -73664416268 8200565774886 271043067487046 270289029811092 436284896470 -24552059520856
6371000000 6370999999 -1310159724 -83907023233 148036228976 10436573704646 176771536358631 32035649389477 -32540260868460 1988140372454
2305843009213693952 2301339409586323456 1239719538 -1239719539 -179665871920 7230555241556744595528 251929459157930 288070540842004 -14966292898452 -58332924706789
2305843009213693952 2301339409586323456 -7717677104 -187902769 -179651609714 6919726003152161234779 182433435016125 357588522739200 -65027501853655 -4846804228345
2305843009213693952 2301339409586323456 -68514425394 -68514425394 150112119904 1670936763767195427440 163995739547442 16004260452558 -80993510314672 24866493227645
2305843009213693952 2075258708292324557 90000000000 89999998703 246788 57996871834111 179999753212000 180000000000000 89999999567667 246788000
6378137000 6356752314 -89999999444 -89999999444 -7640730901 8276 266179634549500 273820365450500 -89999999445098 -2545230264826
6378137000 6356752314 -89999994234 89987013541 -179999999999 20002481592982 180000000001000 360000000000000 -30129532279754 -179999999999000
6371000000 6371000000 -74616402743 74616402743 -180000000000 20015086796021 360000000000000 180000000000000 -14616402743000 0
2305843009213693952 2301339409586323456 -89606485125 81394538900 -179997580452 6905829365774449882523 180002534532593 359999883658537 -33216863310264 -179997454095041
6378137000 6356752314 70149669771 -70149669771 -179837558594 20001495866778 307726920727641 232273079272359 40740111640562 -115500678080031
60268000000 54364000000 -89999999988 -89999999989 -17025771 1166 180187282720284 180204308491284 -89999999988333 -5350956580
6378137000 6356752314 1 0 179827150075 20001173754391 16656330240245 163343669759755 56188515755415 26379993436262
2305843009213693952 2301339409586323456 4628727534 71240397120 -140079969359 4012932850713349785664 347899961976036 220432336979214 37089394468048 -8274188145219
60268000000 54364000000 -16831015 16831016 -169668251187 176931194781599 323427838403156 216572161596844 47471273170372 -43349492372165
6378137000 6356752314 -85453552393 14925074963 -108138402836 11805832496991 253046672742512 355485314380110 -55812826452201 -100567630813262
2305843009213693952 2075258708292324557 -3446 20031631 -162000000004 6519559115703256560738 276841676348097 263158347292304 6572025075040 -53839560657889
6378137000 6356752314 -13692 47601688879 -9815819892 5359379541016 351100895017947 346761615735277 15952436168390 -2548340859027
6378137000 6356752314 -89965973576 89965973577 179999708952 20003931450356 53483904749688 126516092976040 -30104762269530 53467948369142
6378137000 6356752314 -1445 39532582 179999999997 19999560331388 267626 179999999732374 60111720401581 463136
6378137000 6356752314 -89999998837 79890421683 42134211994 18874870036733 42134207625875 4445373 -33519292374480 42134207106492
60268000000 54364000000 89999991823 -89786533172 180000000000 179934040123812 0 180000000000000 34087644091967 180000000000000
6378137000 6356752314 -346 353 -179999999998 20003931457467 359999999809964 180000000190036 60124799186023 -329037
6371000000 6370999999 55439700509 -55439698113 179999977989 20015085381198 79129916286791 100870101826957 30292225387904 80053832135753
2305843009213693952 2075258708292324557 -4859 4741 160100661722 6443179493139951258164 90000002803389 89999997037474 -5159218 53366887240667
6378137000 6356752314 0 -80 -179396494073 19970326370262 269632960055732 270367039944268 -318934670219 -59798323991569
6371000000 6370999999 -5472657250 5472657251 -179999999978 20015086793425 312043732034463 227956267965643 31981551296603 -49307883694822
6371000000 6371000000 -37541467188 23854332386 -81024411079 10859237742628 294285102512312 307790734528856 -19763111586754 -31410389333464
2305843009213693952 2301339409586323456 10276963610 88821904249 -17489639259 3161169826568678836752 359638136417495 342441472160264 36535818709978 -198563278983
2305843009213693952 2075258708292324557 66130946985 -66130950518 -172058343636 6814434939924178701563 269921081316545 269926876365800 30154465819063 -72495897800120
6371000000 6370999999 0 0 -179999999979 20015086793582 311988138595485 228011861404515 35404898281909 -52161488454775
6371000000 6371000000 -89999915603 89999915627 180000000000 20015086793352 0 180000000000000 -29999915611000 0
6371000000 6370999999 -17311 -17311 -90680894707 10083255435007 269999982482046 270000017517954 -23776366 -30226964902333
60268000000 54364000000 -45699575074 45699575245 -167051529952 175088795614245 270055801520386 270055639443333 -22212066320677 -62239236168773
6371000000 6371000000 -99 -809160222 -1179 89974500521 180000083478203 180000083486528 -269720140000 -392977
60268000000 54364000000 -921 -2198 106769923965 112308617357293 90000002701755 89999997985390 -2614475 35589974655000
6378137000 6356752314 87296048742 -87296048741 -179978035993 20003886928746 309688667943012 230311332031474 31841906316289 -128420223994420
6378137000 6356752314 207138 -198995 179299485529 19959527428547 89995222901144 90004777442672 4253319286 59766495103239
2305843009213693952 2075258708292324557 -74859730682 74859719616 -174817163589 6855815774284775115106 270040029898880 270078836263938 -32451066531580 -78416912218875
6378137000 6356752314 -3 46786786175 133351801474 13133882398396 34330236525008 124696496836227 31733131900794 24817745316793
16933652354582478 16933652296383991 -89907383309 89907383308 179999999999 53198637743886299489 179907532898428 92467100574 -30092616699226 179907446400344
1585844016175428 1585844016007493 -77886501365 77886501364 179999999996 4982075910659435167 154469669148561 25530330849213 -40757306380278 150478668148636
303151784208832906 303151207271253197 -8832820895 8832820895 179999661499 952377627057951296166 90000000000000 90000000000000 -4403271272665 60294987581146
2886505499565601 2854897670730946 -89998303431 89998303432 179999941152 9018643343709217574 35839077399845 144160898208289 -30410309049319 35838482900872
1009801184962 1007618134979 -89999999559 89999999559 179999999997 3168955785033230 90000000000000 90000000000000 -30080616279573 89999999743561
7983407940003 7982634292609 -37035080773 37035080773 179986075269 25078626064549046 89999999999636 90000000000364 -17527520524801 65250197880046
382508867129 382492534056 -89693192366 89693192366 179999958842 1201661390375584 90000000000000 90000000000000 -30001114789424 89822840876000
2042182771262 2042079696671 -52187499831 52187499831 179994429983 6415483623596362 89999999993548 90000000006452 -23267510628985 70505285237894
539698047305 539698047296 -48218334515 48218334515 179999999998 1695511420549731 90000000000000 90000000000000 -21891160012732 68959016677129
310269438721114412 310269438690220811 -83592980078 83592980078 179999999998 974740189270549726305 89999999999988 90000000000012 -29793606581214 86313704493553
6642090825709381 6642090825635065 -6749122771 6749122771 179999999998 20866743742292896807 89999999997795 90000000002205 -3368703341868 60172223402175
14320464672107711 14320464671767337 -62129493953 62129493952 179999999998 44989066609046389217 152973555802971 27026444196065 -53382749103143 138718604504357
215175851077 215175846228 -89985874902 89985874902 179999999999 675994865356643 90000000000000 90000000000000 -29999999833396 89991844870396
345798937945036081 345798888818363854 -39767138683 39767138683 179999980344 1086359280306602518531 90000000000000 90000000000000 -18652916327660 66069272644977
19038558540609 19038558537545 -82063203701 82063203701 179999999996 59811395641211765 90000000000000 90000000000000 -29683631572146 85441968976935
10141115101384 10141115101319 -29915487228 29915487228 179999999999 31859252701537677 90000000000000 90000000000000 -14439704063800 63415459688576
179530818784 179530707725 -89999485441 89999485440 179999999999 564012526930586 179999485444621 514554379 -30000537581333 179999485441953
448120648508249668 448120646033695291 -89769426579 89769426580 179999999996 1407812533380567994241 907606127208 179092393868856 -29769455643157 905509680553
2025518045762432 2025517960990023 -89984788862 89984788861 179999999998 6363352479085271063 179969593869921 30406128080 -30015212695141 179969589207558
419876689439038 419876688336323 -7203200599 7203200599 179999999531 1319081519518236822 90000000000000 90000000000000 -3594477690427 60196192603330
58905647638339865 58886110786194089 -21065166356 21065166356 179944288363 185000135972092437535 90000000000000 90000000000000 -10353650959388 61665559874795
16784340402577 16784332755744 -89974149176 89974149175 179999999963 52729548492176770 179059307012850 940692950757 -30025864320633 179059061822724
1077687962601 1074231264973 -89999999901 89999999901 179999999999 3380228998735974 90000000000000 90000000000000 -30119726229253 89999999942233
140553007631841 140553007630778 -42728936463 42728936462 179999999999 441560296211647109 156289461230695 23710538768899 -67179498007853 116117808830910
4952963815346 4952963815251 -54599097384 54599097384 179999999998 15560194735587764 90000000000000 90000000000000 -24051607974938 71507201982269
422870164416 422257950127 -89999996486 89999996486 179999999984 1327524312153580 90000000000000 90000000000000 -30053951124222 89999997961446
5384848786016149 5384848785961637 -56715724546 56715724546 179999999999 16917001386728834273 90000000000000 90000000000000 -24707059118967 72419401793021
136630221325 136630219971 -89967879799 89967879799 179999999999 429236497446109 89999999841407 90000000158593 -29999995170624 89981455235724
184316699959128509 184316699948263434 -73576449820 73576449819 179999999997 579047990504620021910 154325638635008 25674361363361 -44449539274644 148291185210810
309548722171157 309546342347222 -89999958597 89999958596 179999999999 972472253280509043 179999958596030 41402970 -30000327514335 179999958596013
501919447556 485179310487 -82846467872 82846467871 179233425527 1550210245955629 90157879608230 89842117503377 -31010697055918 85579678513918
48743743933 48714147465 -89999999476 89999999476 179999999999 153086501354731 90000000000000 90000000000000 -30022609073365 89999999696859
2092903062796929328 2092903058845872759 -18097346334 18097346334 179999999677 6575048874944662437730 90000000000000 90000000000000 -8935135445211 61242512066652
3832435079151753 3832431062417989 -89991192563 89991192564 179999999971 12039943580486260058 254280434763 179745719536366 -29991231633654 254257872484
633888418548882 633210802673879 -49516400436 49516400436 179875019129 1989905790301645296 89999999999997 90000000000003 -22368409007940 69393199634736
88893819272667 88780573355126 -89919381609 89919381608 179999677039 279090311297336370 99368494592734 80631501099559 -30060595147733 99322361058775
58511242859 58475086493 -83725837508 83725837509 179987838652 183761021774107 89343436937842 90656562268474 -29752931902467 85732479031081
284436783692701 284436707769998 -84533565915 84533565914 179999995423 893584389717711367 99497919918001 80502080019541 -30753107008922 96321453288347
141815608585260970 141815608583749599 -58581093450 58581093449 179999999999 445526874090755389743 160742518303839 19257481695590 -58526348421036 146833965021538
1731728699000143703 1731728698964796399 -35261042606 35261042607 179999999997 5440386158678485940371 40573803110983 139426196888411 14386823501867 35557709847309
126244617340396823 126244617329086091 -79279112138 79279112138 179999999997 396609162373463598408 90000000000000 90000000000000 -29424255128829 83869846809098
94659915909310 94545541293297 -44586144353 44586144354 179845036498 297112035058983327 89849581634459 90150417990555 -20463066979811 67488353026940
1237807134719 1233953352881 -89999999898 89999999898 179999999999 3882634654181415 89999999999562 90000000000438 -30116202839761 89999999940063
281453171535149 277449964257957 -38820284565 38820284565 177996923934 874075455776695028 90000000000000 90000000000000 -18385593455444 64934157310554
12573827640493 12573827640075 -70474124968 70474124968 179999999998 39501844542147151 89999999761079 90000000238921 -28115163481216 79077925157238
257326238077 257326238056 -57002270852 57002270852 179999999992 808414219075831 89999963976306 90000036023694 -24793290751013 72545349114620
3190311010461 3190310777645 -12405016934 12405016935 179999987171 10022656918592229 86892711120124 93107288875824 -3529517899434 60042435627648
53213799776866 53210846710961 -89999799252 89999799253 179999999965 167171443814773603 7025283459 179992974681546 -30001864540799 7025269245
5599061449272515 5531227964577611 -89999999245 89999999245 179999999971 17483580073851072113 90000000000000 90000000000000 -30456018767901 89999999546421
8191919168661483 8191919167920025 -47531904765 47531904766 179999999989 25735673077308018811 54331548441713 125668451556765 -1597525112934 44735638379554
86797074448877 86797027190024 -48387847693 48387847693 179999934916 272680944469783433 89999999999653 90000000000347 -21951941306797 69022669303346
51557741456645 51552504920032 -75171415229 75171415228 179995320800 161964657512260450 90679769878375 89320229803273 -29079947069211 82235610685103
277284135564817 268997921571966 -89999999823 89999999822 179999999983 858147207186196445 179999996974000 3009000 -31143801405988 179999996974000
17973985254041328 17576780537674147 -89999671587 89999671587 179999976814 55844755102517429878 90000000000000 90000000000000 -30839659808671 89999796243513
5460496988955463 5429571718079924 -89997882555 89997882554 179999962165 17106114410508481918 147280781564578 32719201051093 -30213690775251 147280108281043
2102837379427088839 2067884377847146635 -89999998941 89999998941 179999999944 6551469448636933347654 90000000000000 90000000000000 -30628308812794 89999999354433
138424277805379 138324243739104 -89999547004 89999547004 179999998971 434715575287396489 90000000000000 90000000000000 -30026911903967 89999737835940
211359353914388 211359353909181 -47427458613 47427458612 179999999997 664004993510649919 142022206665096 37977793334054 -56102343548566 107149714303431
985321792430164 985321792423949 -28264136826 28264136825 179999999999 3095479704490126493 153804339215056 26195660784679 -67101868937823 79274482210817
3579051735683 3579051735215 -87564977414 87564977414 179999999999 11243922638903052 89999999835141 90000000164859 -29970135030796 88594843838006
4384865028523319 4384864153288524 -89996810580 89996810579 179999999998 13775458385699561040 179993621868119 6378129882 -30003196849935 179993621663117
1006444732314603900 1006444283675945773 -89997857778 89997857778 179999999997 3161838672563787633139 90000000000000 90000000000000 -30000016565927 89998763185725
140404102565045 140247887429421 -81295104764 81295104764 179969665350 440841517835161820 90000000000000 90000000000000 -29659558304714 84988000592208
203365788311 203336966096 -89999984280 89999984279 179999999993 638847193518449 179999889953211 110039789 -30005290715962 179999889953194
425059483978394237 425058399234241145 -89991518345 89991518345 179999999932 1335362048293566771762 90000000000000 90000000000000 -30000094609020 89995103072821
14552799052016220 14552799041712679 -40436017571 40436017570 179999999903 45718966565365380828 107077208327691 72922791669535 -31189336899273 75401366373866
109902877210009 109901455727267 -38958827685 38958827685 179998189653 345266488663700622 90000000000000 90000000000000 -18323551816490 65821707629487
112394423938418403 112394417625060538 -89892331584 89892331583 179999999981 353097486630429916367 178025564844889 1974435136765 -30107606528033 178023417313546
9142909609774 9142909125457 -63314985969 63314985968 179999995718 28723296748297099 95800098946302 84199901034111 -29081149239000 80360033497071
80533862421454 80533862421003 -7233759826 7233759826 179999999999 253004590547045378 90000000000000 90000000000000 -3609666206406 60197862060391
263003249850968 262976621088635 -89999984282 89999984282 179999999995 826207249769392891 89999999999979 90000000000021 -30003768301281 89999990922142
4302026904682 4302026904401 -70109986777 70109986777 179999999996 13515216118802125 89999991865476 90000008134524 -28045571004202 78887226490331
1040143066333506155 1040126510484489693 -89999960004 89999960005 179999999998 3267679810042469688766 79989888 179999920008112 -30000552354257 79989856
60257948629736618 60257948579000243 -14086700199 14086700199 179999999853 189305928580899796317 89999999999988 90000000000012 -6989932296162 60751675096185
36745441681983 36745441662065 -85296884170 85296884170 179999999992 115439209609532510 89999999995816 90000000004184 -29888680585951 87289726378441
951176562351617 951173472788807 -79245776421 79245776420 179999890903 2988204278501705455 92643322215600 87356677670358 -29912224856625 86424188472079
436868698868 436121161393 -61721070785 61721070784 179853933893 1371025332496465 90175774325931 89824225068627 -26247276246780 74768354253255
924582573311 924582573298 -37791912765 37791912765 179999999998 2904661819917812 90000000000000 90000000000000 -17842276212822 65475339610628
535590300075 529894498477 -89999999614 89999999614 179999999987 1673671564845521 89999999998637 90000000001363 -30399734547219 89999999767856
993141110920526442 993141110886646847 -60753756205 60753756204 179999999997 3120044817968106986784 146611243846597 33388756152226 -52142661869627 129051021647488
9207391214951649 9207382193781100 -89998375598 89998375597 179999999995 28925858429038775599 179991879136236 8120858765 -30001660867960 179991879003303
178273643404 178273100285 -89997805879 89997805879 179999999979 560062315317686 90000000000000 90000000000000 -30000113352395 89998733210862
552876341995055067 552868213406275733 -40824094301 40824094301 179997997387 1736892174446522885099 90000000000000 90000000000000 -19079013106022 66398972743774
223531088158770407 223319476168845057 -89999999664 89999999664 179999999999 701911264425070208295 90000000000000 90000000000000 -30035261627159 89999999805401
11234687897672654 11234687876072763 -41796607967 41796607967 179999999742 35294812911916011897 90000000000000 90000000000000 -19465802025576 66711817454688
109796898294870 109796898292351 -43409708288 43409708289 179999999997 344937129062861930 38966908605034 141033091394201 8369136789411 33400002825882
1034210573005 1034187681163 -89587724579 89587724580 179999971331 3249032378230870 77829211473297 102170787882342 -29913083920523 77597029177705
276061488107420408 275853968915724381 -89999987727 89999987727 179999999971 866946803234348190832 90000000000000 90000000000000 -30027994522052 89999992896518
446677267728379603 446677265591133651 -43763618974 43763618974 179999999378 1403278017712849661348 89999999999999 90000000000001 -20233225669274 67365712371721
868396923995201 868396923989024 -38644946852 38644946852 179999999999 2728149396807675892 89999999985619 90000000014381 -18194651729123 65728036638508
378065832503737 378062041552194 -89985334123 89985334122 179999999538 1187722887155114726 173959813384111 6040186202503 -30014957938024 173958922042044
4430067474012581 4430067469979306 -77668129232 77668129231 179999999965 13917467424605664458 125597627885440 54402372108170 -36593009046785 118709700476224
419433642024424026 419130891221919121 -89997501385 89997501385 179999994331 1317214131526316330551 90000000000000 90000000000000 -30026880043599 89998553971338
1594771640233 1594771639910 -9077913742 9077913743 179999999964 5010122868099426 68317876796553 111682123203045 13713243912109 55931186718107
244334712109 244215652800 -89999999347 89999999346 179999999999 767413130043124 179999999346000 653000 -30018142902995 179999999346000
65870115597 65261555026 -76279312726 76279312726 179602959094 205927642576897 90000000000000 90000000000000 -29375173508540 81968528247111
2173366598207 2162524807326 -88475299556 88475299556 179976018338 6810800776122435 90000000000000 90000000000000 -30174583013050 89105282208245
450486948737 448160724052 -89772058695 89772058696 179996287830 1411594769829279 87058323744642 92941671363841 -30181001738511 86924676513777
7638570974401031 7638570807633121 -89635504064 89635504064 179999999975 23997278195133486354 89999999999986 90000000000014 -29999331437879 89789560523718
1291635514441 1291635514405 -53274680169 53274680169 179999999997 4057792643206750 90000000000000 90000000000000 -23625431525934 70953095408687
