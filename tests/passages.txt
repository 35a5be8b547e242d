2305843009213693952 2301339409586323456 -21106644172 21106643627 179672338295 -21106644172 -1 -21282556515553 21106643627000 7230800200993307346748 0 7230274867547940744418 90000000000000 89995098492189 0 13988703160 -10379912899038 61575439374645 10371731729941 118099663243684
2305843009213693952 2075258708292324557 -89999999851 89999999851 179999999992 89999999975 1 -89999999851000 89999999976478 6886585113124610419693 6886585106556354583610 6568255836073 9659072825323 170340927174677 99659072816820 99659072817323 -34090123277797 9659072805663 34090123645244 9659072836479
2305843009213693952 2301339409586323456 -89999641488 89999641489 -179999998468 89999641494 1 -89999641488000 89999996610174 7236946949121970350315 7236946865485337912976 76349446404888 270331483574022 269697397930088 -179668514222979 -179697396398082 -30072816119588 -89668308100613 30072820286162 -89668722548372
6378137000 6356752314 9344409449 -9344409449 179912060412 9352460027 1 -9344409449000 81642123748460 20026966926312 262645722703 19708563409940 89611567901821 90388432098179 2390923692102 2898507335218 5037435814063 60350862609332 -4298806572827 119665670126990
6371000000 6370999999 50725495954 -81061848943 -173785843260 -81082662250 -1 -88794547855812 50725495954000 16997760889495 15744174092553 68061997211 194173936437359 273894956238389 -101062264381251 -169843157805202 628227296715 -10963687842028 -49491383936790 -21645119996936
2305843009213693952 2075258708292324557 132 -2335618857 -162160788937 -2340393811 -1 -36000830225803 132000 6523881308108132436240 3260067151906076637355 132592234277835431526 267893423016785 270134540795245 -81006422807027 -158863903995880 -2027523848258 -54020228867698 -2340393811000 -108088936484900
2305843009213693952 2301339409586323456 43490029929 -35108946693 -179999999325 89290481273 1 -35108946693000 89999997315545 6900223590308812196703 1873149923067970547262 5026984575016255585179 359020989913805 180868465807102 -89325749140015 -89504173291162 79390481024256 -175713158638967 22232277458921 -179212499528819
60268000000 54364000000 87789413134 -68364120872 113531643738 87789600981 1 -68364120872000 87907948758420 156291466151568 33601684843 155455593383297 89253366778430 173903442658035 747189212142 18588027703215 43128249677650 106315784126863 -15393080109356 108771031613505
60268000000 54364000000 25497974397 -13866441251 165349018357 63162308023 1 -13866441251000 63162308024839 165996063238317 63279010286739 102717052951048 32178493392834 149921298106204 73094381068140 73094381069169 62296414063225 57937894610940 39549164099376 136226114990660
60268000000 54364000000 89835348625 -56281364445 -167349159666 89927049529 1 -56281364445000 89963814801566 142436123942856 172127738505 142243865550848 333700649649360 180135972809278 -63700743618968 -77259288430423 47186687166448 -167174473536016 -5456063275544 -167253443368492
6371000000 6370999999 89906867054 -71412357309 -103064427503 89908137343 1 -71412357309000 89909179435350 17950555561019 1704578988 17948259578144 279473967935804 180288193240406 -9473980224863 -12791267000774 36209519508062 -102724010185133 -17601478074676 -102820410186579
6371000000 6371000000 37909357573 -5614965413 -180000000000 37909357691 1 -5614965413000 90000000000000 18285926529654 463346348 11026435982116 270003244993743 232446789238058 -5281444419 -82747163250852 37909357691000 -69477260506275 26064446735114 -133837226890091
6371000000 6371000000 -89999896947 -73311479442 -180000000000 -89999999993 -1 -90000000000000 -73311479442000 1855690278224 11458971 1855678819253 179996108114690 24376 89996108114690 90000000023349 -84437228516000 179999999951477 -78874353979000 179999999987754
60268000000 54364000000 -38932848455 21775886184 179998152750 -89989177785 -1 -89997400108196 21775886184000 164361280855061 55383740930758 108977538637542 179985154970628 12752701538 89990192856878 89996034902539 -89488224777455 1201862776520 -40172084651666 179985858330567
6378137000 6356752314 89998651756 34273245654 179999985750 89999995743 1 34273245654000 89999999999665 6208145143604 150589987 6207994552116 180908306421 179999994836660 89819091693629 89999988664950 71467708569395 179999975961269 52898751386365 179999983027160
6378137000 6356752314 -922844470 922844470 -179396576715 922844479 1 -922844470000 950592788697 19970335569343 19969447293085 887747093 270000128457987 269999871542013 -179388596165380 -179388600919567 -461296088885 -59802043282550 461519378119 -119594530348691
60268000000 54364000000 22892929493 -22892929493 -169939630957 57259319866 1 -22892929493000 57259494498483 177099084393265 63833041138065 113266015509006 321601242311245 218398757688755 -70685729909617 -70685775353524 56998342442285 -62858651806690 31020577838697 -134937877431327
60268000000 54364000000 89999999992 34666401398 -179999999999 89999999993 1 34666401398000 90000000000000 59434996333845 4516 59434996320631 298955024371860 180000000009146 -28955024371860 -90000000004583 72839916927405 -179999999981675 54674865641729 -179999999994221
6378137000 6356752314 -37431763836 473594327 179999999945 -89995104558 -1 -89999999928158 473594327000 15911869981255 5857536854587 10054333090902 179993821974282 4912077387 89996237732566 89999985462383 -85043650483845 52689622884 -47398852008642 179994649667895
60268000000 54364000000 2960809195 -2861698071 -162066095447 5949658813 1 -2861698071000 9998275925376 170467921425044 57099327892364 112736703162521 274660652682079 265289287184202 -54381544303261 -54984920465212 5949581786273 -54117342493720 3072538788149 -108242063523692
2305843009213693952 2075258708292324557 -47459997164 47459997164 179999997977 89999437401 1 -47459997164000 89999994051967 6886585113165730206753 5086070557414180182470 1800514555668422197070 875594264 179999124405736 90000469408481 90000658732411 19801146627248 748088796 78881449235396 3344869738
6378137000 6356752314 40057008534 -86613832672 -98844898541 -86632467381 -1 -86632555314537 40057008534000 14486792179762 14447053246758 39646243288 184410118629985 276010185315982 -92810151354774 -92824278933154 -3464750475323 -3031360734362 -46942795829966 -6429206482474
6378137000 6356752314 -84663000365 84663000365 -179964648223 84663000365 1 -84663000365000 86650272705183 20003856507770 20003639145692 0 270000000000000 270000000000000 -179943725396824 -179964648223000 -29979409788862 -86892067634653 29981359223657 -93051900225089
2305843009213693952 2301339409586323456 -8616357873 -2285290782 179967026878 -72145326351 -1 -89832800853793 -2285290782000 6821428717838344441725 3255027922652255300137 3521872132465504062006 161902213336410 17902052093704 87153748645524 90756099637551 -60130693636838 31284705572088 -54693549261067 153683205661357
2305843009213693952 2075258708292324557 -1854770 156075986 179997583419 35736190968 1 -1854770000 89992945009330 7134622746761089695462 3315686285841180139775 3306214891232722757942 57073793523941 122925940615336 82508461840702 97686664658474 32147088921535 55439358462163 32217553423665 124494857710146
6371000000 6371000000 -34099547887 34099547887 -180000000000 89999931835 1 -34099547887000 90000000000000 20015086796021 13799240123921 6215846672100 82318441 179999917681559 90000046150390 90000046150390 25900452112953 79250200 85900452112407 997206410
6371000000 6370999999 86281897894 -86486855464 -179999999998 -86488941227 -1 -89999999997778 86281897894000 20009958941354 19878963767279 13467532633 250801775331503 271973201489736 -160764253454289 -178023086365835 28732103428377 -68836670634540 -31128347891167 -72887773756112
2305843009213693952 2075258708292324557 -72502522158 72502911531 174045118254 72503468025 1 -72502522158000 72503468030522 6845979830744697661940 6839771450412413982574 6208373133519065091 89419756989698 90445071025353 173578456208939 173578456750056 -31725122083168 76267625241226 32099246105949 96856823510831
6378137000 6356752314 89999999214 -89999999215 -179999999998 -89999999218 -1 -90000000000000 89999999214000 20003931458230 20003931449395 7658 264217166288190 275010739632658 -174217166279932 -174989260365342 30125166729509 -84217165831672 -30125166889006 -84217166736451
6371000000 6370999999 4816196271 -4816202254 -179999999983 -89839068498 -1 -89839103160213 4816196271000 20015086129168 10543082105610 9472004023558 180161501739436 359838498259143 -90013559645243 -90013559645247 -55183457709744 -244968376080 -64815738660559 -179671315870519
6378137000 6356752314 1006618182 922863797 179997262930 89863483777 1 922863797000 89937971280645 19790580255272 9890659123617 9899920256937 136996474946 179863006874730 89996888576912 90000175407149 60485222579185 238273083230 60402104268012 179759604147959
6378137000 6356752314 -21174942503 -20461238638 179999999830 -21174942504 -1 -89999999778821 -20461238638000 18697902515440 60395518 1619730493269 90000210073507 84444238341570 581571812 164452327824479 -21174942504000 60016446532011 -21174942504000 120032893064022
6378137000 6356752314 -89846496281 89846496280 179998457932 -89846496456 -1 -89854075268764 89846496280000 20003931239317 25889497 20003905252349 90086516056364 89913237107260 86516366863 86842090737 -30125280938928 89997228682747 30124812306131 90174832870044
6371000000 6370999999 -86390067508 87744863224 -179999999999 87744895392 1 -86390067508000 89999999999895 19926355604509 19701560040382 1339704654 321321738399773 269694049222346 -128622754645424 -179693812087126 -27423334812612 -37451967929311 32259593918772 -40047029821449
6371000000 6370999999 -3305 3306 179999999975 3332 1 -3305000 33714090654869 20015086793241 19203479966338 796415290844 89999999576681 90000000415437 172701044425551 172837665191598 -1285895 59999999991667 2019105 119999999983333
6371000000 6370999999 89998154170 32606811974 179999999999 89998266625 1 32606811974000 90000000000000 6382137012586 70545228 6381831330763 69896988521016 179997942308878 20103011488581 90001108828953 70870769965249 179996111387414 51738790983971 179998910937784
60268000000 54364000000 -89999930599 -89999930600 142608133027 -89999947389 -1 -89999977753964 -89999930599000 171086263 52779606 52777818 130705419657684 49295540002166 40705419657704 101903673029146 -89999947389000 44673755757769 -89999947389000 97933667033134
2305843009213693952 2075258708292324557 89999995307 -89999172572 -179938994734 89999998189 1 -89999172572000 89999999994975 6886548339220278552228 193598437641127 6886548113802540609925 337300755079495 180125403950011 -67300755079495 -89813591399946 34090472639402 -179813589975799 -34089431409239 -179813592208104
2305843009213693952 2301339409586323456 7036 2771 -142761274596 7036 1 2771000 15632547 5745363616851722102186 0 2683361333710614907631 270000000000000 269999993545263 0 -76084888252316 7036000 -47587091532000 6647589 -95174183064000
6378137000 6356752314 -38348983874 38349107650 179524956602 38511201589 1 -38348983874000 38511202882363 19983106391535 19445232846750 537873543226 86168876573827 93829666872488 173367238997107 173367239014982 -15372187657526 63458122961462 20869343305053 112138944816132
60268000000 54364000000 -89999617993 -68486724419 169509731645 -89999620829 -1 -89999930449728 -68486724419000 24702703472287 54179594 24702089614439 96985928413485 1049761460 6985928413639 79510709748186 -82926969898881 169507648499721 -75779913597720 169509202747267
6371000000 6370999999 -82827609450 -79046523987 -179999999998 -82827618594 -1 -89999999999847 -79046523987000 2735517942536 1276845460 922960359879 269908749471495 318921646484577 -91970195797 -130557238051962 -82827618594000 -65679139507299 -82826924960480 -131358227720657
2305843009213693952 2075258708292324557 -85226869377 85223138308 179999999923 -89991610728 -1 -89999999779687 85223138308000 6886418689557735192535 213262513657670167293 6673156156703245273993 179899098260047 100823238452 89899447808927 89902379802763 -39968599217783 179894519794189 28035987574703 179905005438888
6378137000 6356752314 -89999620809 66475918562 -169103061612 -89999894619 -1 -89999928315541 66475918562000 17377916776429 40684930 17377875015374 196135511092869 359999735834504 -73864488907466 -79102820497624 -38016852274636 -169102737793234 14315658737211 -169102846744891
6378137000 6356752314 -9901308697 -16724494373 72920320585 -16734621501 -1 -17435623999937 -9901308697000 7900312742134 5919052168792 218098569425 103516711507771 89411216963899 54340482143583 70875102868508 -14498900833522 23758943540723 -16644155682177 48226402563219
2305843009213693952 2301339409586323456 252663 -252662 179986818023 87854313831 1 -252662000 87854313836159 7236936998517573453276 3618458363516182680064 3618478635001342950788 2149881227149 177850118772851 89993399563517 89993399563548 60003131532646 3716854715763 60002629485378 176270019786935
6378137000 6356752314 -729974 3769940572 -131877918344 4728610680 1 -729974000 5091888468960 14668303650024 9986259162574 4116174929796 274712828020433 267153108548985 -89708064259129 -94808601817301 3286513146976 -43825868396194 4726088839280 -87838731938836
60268000000 54364000000 26232660578 -26232660578 -170762991750 35243274629 1 -26232660578000 60352882207747 178475383244996 39888670858515 133691157108293 292654582864455 247345417135545 -42443183455996 -47962196101999 33951635000624 -64393106984463 7842269166089 -120438315942031
6371000000 6370999999 -6098721790 3674939584 -179996268385 -6098722315 -1 -89912441931683 3674939584000 19998673214293 2638521002 14133616962297 269997464659218 274870501751278 -23863851346 -53045941469293 -6050383762549 -60291595732039 -2363881187976 -120317932846202
6378137000 6356752314 23148035305 17828842379 62295404547 23148035525 1 17828842379000 24219458354678 6484588206461 852840559 4313130524923 89996726322923 104966965010944 8327675720 21203489035646 23148035525000 21106543023359 21767873680507 42072555268112
2305843009213693952 2075258708292324557 -89999997590 -89519698536 -145283972424 -89999997590 -1 -89999998627488 -89519698536000 21477168648799518927 0 21477064666239864819 270000000000000 359999712502263 0 -55284259911635 -89839902235118 -145283397422420 -89679801265220 -145283828673526
6378137000 6356752314 89882656510 63312888724 174047137387 89896916399 1 63312888724000 89987879419666 2996142233680 6262107882 2978684667154 61459249120793 179770319030660 28540801313727 84252373621454 81213484090551 173585386906338 72267353493760 173929894764297
60268000000 54364000000 0 -635987222 -164611682122 -29479453916 -1 -36163688052673 0 172761707753468 86394861444782 85196521179185 242981993467284 297012373311037 -82188857877109 -83437767666708 -25451436811760 -52100138739198 -25771040591046 -112321796941349
6371000000 6370999999 9321213 -9321214 179999999973 -6559827379 -1 -27440929581245 9321213000 20015086793005 10016616105448 9998470686478 96559820784430 83440179215571 90081058639565 90081058649329 -5673173298873 59835971300065 -5682540468802 120162426154192
6378137000 6356752314 40128600324 -18565410323 -177851900092 40543546355 1 -18565410323000 85850942716392 18755482138752 831377815425 13242597674821 276335376860517 233368731208407 -9773940384043 -65037130747067 40215435360619 -73731802457774 17214484451473 -133640917438220
6378137000 6356752314 -515 -1812 179396494371 -1133039222 -1 -1133530333267 -515000 19970326399670 9985166829890 9985159552794 91129241341311 88870758658690 89698279788473 89698279941090 -981225111172 59794028455107 -981225759764 119602465896848
2305843009213693952 2301339409586323456 -87595866649 87595866642 -179985119630 -87595869336 -1 -87595869337913 87595866642000 7236934269986267989589 144980184534151393 7236789289734641211864 269914362646329 270085748829481 -85712797400 -85712837065 -30047100747650 -88689177754558 30039881984418 -91467075099639
6378137000 6356752314 -4141662 -4141662 82609902587 -5415733 -1 -5525132552 -4141662000 9196092261361 4450672277222 4450672277222 90003477827440 89996522172560 39981069437215 42628833149785 -5287638644 27536634179881 -5287638644 55073268407119
6371000000 6370999999 -10 -8873 179999612352 -8917 -1 -1312805484010 -10000 20015043691530 10000398615309 633167042924 90000008916994 89999999115263 89935745425468 174305404333427 -7727334 59999870783999 -8917000 119999741568000
6378137000 6356752314 -87329880774 87328201049 -179676154895 -87329880861 -1 -87348668848070 87328201049000 20002315295045 76158896 19993273890878 269985379188555 272031086022097 -14636702424 -1737634766682 -30174879286912 -90174467980680 29998096740236 -93261627994954
60268000000 54364000000 65836105977 -65836105978 -176530223259 -65836183066 -1 -79479546401055 65836105977000 180354944780383 178306227142156 70699249894 269862298944394 270137700162476 -172156740091597 -176379298895963 29324774810524 -72722907537590 -31313601233921 -100430161268197
6371000000 6371000000 89999983750 -89999983749 180000000000 89999984707 1 -89999983749000 90000000000000 20015086795983 610931 20015086184760 289761581300358 250228607451090 -19761581300358 -19771392548911 30000005496968 -109771383719491 -29999994502917 -109771401378327
6371000000 6370999999 -6399526469 1607541054 128978923738 -7111914062 -1 -7111917603750 1607541054000 14333292990737 2869512965761 11463774231632 93108957656354 83071237961969 25979997440274 25980049945037 -6793750171615 43266472327723 -3535263895202 86299529031624
6371000000 6371000000 -1267 -19657492 179999996011 -25544505594 -1 -89988373993884 -1267000 20014143786045 10007543071294 10002474398939 115544505594000 64455501461697 89999997348981 90041126553493 -21927309058570 57381853487612 -21937897596006 122611474297975
6371000000 6371000000 20006951662 -20006951662 180000000000 87387946660 1 -20006951662000 90000000000000 20015086796021 7780459013912 12234627782109 357220060338832 182779939661168 -89048228210781 -89048228210781 79695554762698 -13580362946192 39921466212455 -176860502289498
2305843009213693952 2301339409586323456 -89999849352 -16592233639 -151601236424 -89999901340 -1 -89999928351074 -16592233639000 2953230701557451244985 4590667376126376 2953225242012497277250 220912382304408 359999896868390 -49087617695690 -61601266068585 -65578826423741 -151601048704933 -41114136608447 -151601179794312
6378137000 6356752314 -89999999993 89996353078 179998248275 -89999999993 -1 -90000000000000 89996353078000 20003524120237 0 20003524119009 90000000000000 109975058 0 89998138300017 -30126391662418 179998138295930 30122717113377 179998138304029
6378137000 6356752314 28525445637 -28526552558 -179540579075 -28526552558 -1 -40807695006779 28525445637000 19984919339702 19924281062578 0 269738106811290 270000000000000 -178921059995919 -179540579075000 13611430504444 -62820036983076 -14050206149396 -116509927361255
2305843009213693952 2075258708292324557 -89999995261 -48657133252 -179999999733 -89999999998 -1 -90000000000000 -48657133252000 1754415752376411051143 211909908361939 1754415540466464946490 180024180536490 359999999996821 -89975819463510 -89999999735438 -76842039444901 -179999999726829 -63208997229513 -179999999731369
2305843009213693952 2075258708292324557 88899539448 32694526216 145301377161 89380910194 1 32694526216000 89380910195185 2385821444552874073674 40681373494220383361 2345140071022180981810 34236742520354 179205598879207 55768172891318 55768172966807 72942223574880 143728511687979 53870427606046 144875212612035
2305843009213693952 2075258708292324557 -74282126349 74282126349 -180000000000 89999733757 1 -74282126349000 90000000000000 6886585113134018281064 6189774725205148722922 696810387910053835547 991229500 179999008770500 90000864033350 90000954585912 -13758635557608 850528949 52642972417678 1232719525
60268000000 54364000000 -89999968292 48271328345 -144704912984 -89999981526 -1 -89999981679502 48271328345000 133987421908470 30051010 133987391729412 215635664999145 359999970870845 -54364335000859 -54704896914255 -49784915665608 -144704873616414 -895618399738 -144704893581401
6378137000 6356752314 5289289962 5289284008 74105446154 6627499772 1 5289284008000 6627500067095 8208646751472 4104318265510 4104327737779 86014172455926 93985835402389 37052677071227 37052683837176 6473963829584 24683210258443 6473961712045 49422236257077
6378137000 6356752314 -44882711966 44882711965 179637978453 -53209074920 -1 -53209074968373 44882711965000 19991835857356 3142517519840 16849318337489 122258707993250 57741292005178 41801845162827 41801845163235 -42993496642653 87533661002638 1370383965828 132642487967198
2305843009213693952 2301339409586323456 89999999994 -31003174803 -179999999999 89999999998 1 -31003174803000 90000000000000 4861983407793627487421 228103081914 4861983407538117708085 340528779365509 180000000002337 -70528779365509 -89999999997806 49773186274249 -179999999995439 9407707183053 -179999999997470
6371000000 6371000000 848504379 44323298576 -97343136772 44617869474 1 848504379000 44617869484485 10524674430883 9873209298481 651465120863 314611501330134 264248334016466 -89140006208919 -89140006354716 22336950748592 -23747586574854 39267325001845 -55086709342020
2305843009213693952 2301339409586323456 89999999994 11313862751 -150992030814 89999999996 1 11313862751000 89999999997090 3164894750531447691533 180331320038 3164894750315076513306 318189685104221 180000000004087 -48189685104221 -60992030814811 63827088000842 -150992030806669 37602251454183 -150992030811723
6378137000 6356752314 89999999488 72139560302 -167271224600 89999999886 1 72139560302000 89999999887188 1994263308151 55752 1994263252369 347134904594837 180000000371817 -77134904594837 -77271224953906 84048215471840 -167271223860377 78095145680259 -167271224413084
2305843009213693952 2301339409586323456 -17536987914 1897322621 179639255513 -72949739527 -1 -88749761798741 1897322621000 6634899839736084574842 2881451891846788344403 3697738911075312356909 162061396796418 17091306720939 84397261386219 89109889109305 -66363921221682 38896648516952 -49872630548747 157751679407682
6378137000 6356752314 6368342669 -6361984453 -179986050309 83819293145 1 -6361984453000 88692723565234 20003456378632 9293403843578 10709428636530 353760264108306 186239658855431 -89277218547454 -89329101927982 65724663872086 -13179391813209 53315957709785 -170957136898829
60268000000 54364000000 -88625740236 14156186083 179999999936 -89999823079 -1 -89999999998462 14156186083000 103878567240201 1602432514748 102276134698936 179992622598327 201147152 89992624720139 89999989029582 -60896114979289 179999661066693 -25742648993584 179999882157742
2305843009213693952 2075258708292324557 7002569162 -7002511899 179999999999 7002572006 1 -7002511899000 89999999997060 7239647293273898863413 1870968410099346696 6515629592144306047025 89994297699355 90026214823155 46773185637 18100046087431 4810070866926 60229900266135 -2755875726474 119924181466023
6378137000 6356752314 46448514301 -46448514301 179597897358 47292535509 1 -46448514301000 48291255761402 19989015386046 1057393140511 18931033392968 79881138865029 100118861134971 13833133942905 13840918891302 27931499400424 74427476601624 -14931782064419 117838713370967
2305843009213693952 2075258708292324557 24497496291 -24497537160 163346081878 -24497545503 -1 -24497545504121 24497496291000 6571867831769332197869 6570152684513479997513 1715079465327540303 90046386723523 89980900607743 163300019046764 163300020867380 12159735200413 56158051696042 -12219240077175 107170402216811
2305843009213693952 2075258708292324557 -89999624543 -58767982068 -179999951865 -89999999998 -1 -89999999999685 -58767982068000 1352832155703871290127 16788998849499856 1352815366705021389007 180000305205547 359999999996023 -89999694794453 -89999951868424 -79879181744145 -179999951857178 -69539196601463 -179999951862980
6378137000 6356752314 89999999982 13127832520 -179969564893 89999999984 1 13127832520000 89999999999990 8550112682104 921 8550112679227 297266044450733 180000000016482 -27266044450733 -89969564896804 64467111826498 -179969564863284 38850348911938 -179969564883868
6371000000 6371000000 -5534533 5534532 -180000000000 -89999992498 -1 -90000000000000 5534532000 20015086795909 10006927986019 10008158809890 179999992498000 7502000 89999999999275 89999999999275 -60005534532666 12996020 -59994465467666 179999987008328
6378137000 6356752314 -35291071357 35291074225 -179506850789 35291074225 1 -35291071357000 35302618119510 19981489582101 19979106051707 0 270015217736398 270000000000000 -179480647701334 -179506850789000 -16800524009207 -64559317281259 16823037361301 -114933255691727
6371000000 6371000000 -34278285130 -711459290 -180000000000 -65996889902 -1 -90000000000000 -711459290000 16509597941856 5775125805265 9920943461313 150508697087216 24005077192762 72331362177464 90316826258348 -65879973804738 66337924021190 -44632886541167 154236953005552
6378137000 6356752314 194417591 194417572 -150553304116 569055874 1 194417572000 778013328148 16759257296607 7768714644309 7768714870144 270533022364912 269466977628204 -69788449316204 -80764852771162 535849275475 -50183668140748 535849268670 -100369635975405
6378137000 6356752314 -81528296032 -50771257147 179910798362 -88234114252 -1 -89988767669719 -50771257147000 5345399064058 925529245622 4371593978614 167925220979183 2796695880538 78053154468296 92079038767902 -82554274156018 168433262726735 -66737546112899 177964050410770
2305843009213693952 2301339409586323456 2242637721 2242637956 16651038317 2245091390 1 2242637721000 2266593223339 669601449455729615379 107576594942101250220 107571442305344150853 89895242656479 90104752329585 2675114653276 13976051794414 2245091390000 5550345111606 2245091390000 11100693204966
6371000000 6371000000 66835841892 -66835826986 -179994537911 66836080597 1 -66835826986000 66836424374244 20014847876967 12029335752 20002687557856 270252846319442 269739378764455 -275017490895 -278012082549 27465888545541 -77427756563823 -27267867397644 -103018107452875
6371000000 6371000000 -2849662 -1498242 -178485715848 -4149773 -1 -164516822218 -1498242000 19846706048473 5185053423159 7654192005646 269996983372339 270003869869102 -46630305787918 -109649913332121 -4149773000 -59495238627792 -4094751399 -118990477302439
6371000000 6370999999 89997176136 -89846245213 179999999949 89999999998 1 -89846245213000 89999999999997 19998304041536 313999350 19997990042185 40579702 179999999254711 89999959420298 89999999203714 30053134177527 179999999202557 -29896555526471 179999999204864
2305843009213693952 2301339409586323456 -2204324929 2204592928 179648696635 6946546032 1 -2204324929000 6949450489626 7229880483281627493333 4359791318087142565241 2870089035911293588270 83423587935204 96576322928453 108206296284849 108206299520952 4592720841686 59548583198696 6807514810754 119721588971713
60268000000 54364000000 -80278633 -44333128 -179999950361 -89987295491 -1 -89999851635468 -44333128000 180076303678513 90022768752706 90053533839571 180014084246138 359985915761680 -89997871102383 -90002072069011 -63686601444226 -24222089924 -63658416363566 -179975752162690
6378137000 6356752314 48090866312 -48090921074 179999920709 -82807595850 -1 -89992492714066 48090866312000 20004453974562 15386919042912 4616476603078 169180648050539 10819363574863 98024339922870 98100023813841 -11507757482348 9529571577596 -70319996428507 28692967362812
60268000000 54364000000 86 -86 -164685402489 115349043 1 -86000 31647664847975 173228459253639 85394747100568 85394828164186 270104049196128 269895950803872 -81183357693206 -83501967730095 100746506269 -54895096640244 100746422506 -109790305848950
6371000000 6371000000 -89999948935 89999938462 -180000000000 -89999961916 -1 -90000000000000 89999938462000 20015085942413 3782660 20015081421112 131772607584766 38233636615236 41772607584777 51766363384780 -30000043219922 141766341396934 29999954221172 141766385372547
6378137000 6356752314 1 0 -179450954604 24581850363 1 0 24582368659611 19976115766041 9988057768299 9988057768566 294509137895398 245490862104602 -89725476169614 -89725478432207 21120988749512 -57428355461583 21120988748977 -122022599142740
6378137000 6356752314 -320925529 252656011 179430855626 -33861428264 -1 -37372101243663 252656011000 19970267622832 9926523417622 10040616661245 123771118885504 56228373524813 89272542712844 89306341382113 -29034893389555 55175565999512 -28708838650472 124512592816808
6378137000 6356752314 -89992702037 28161478756 -179999922836 -89999675517 -1 -89999999990171 28161478756000 13119118618113 814332416 13118302673892 182548332659959 359999630984543 -87451667360686 -89999751378682 -50799152171739 -179999352787668 -11363749884844 -179999684667608
2305843009213693952 2075258708292324557 86617299405 -32807505710 162062798829 88932504273 1 -32807505710000 88932546576484 4689006987938003921610 143475919051534742058 4545530454911550421103 18412508121176 178628726929647 71617399247897 71618136278173 57108123102298 159896528894801 14049344318659 161195707302231
6378137000 6356752314 -34715766432 -29990106242 -179599868089 -52596859334 -1 -89686600379415 -29990106242000 14522074751175 4919058639867 5674854312690 227708066103963 315394964437217 -57919402742990 -115890329357335 -52591213614773 -56762978488662 -51962585780783 -128083614841474
60268000000 54364000000 88921596520 -88921596521 -179744896274 -89232995688 -1 -89232996363860 88921596520000 180180964954558 179297008500179 883956450871 225338794981446 314661204964802 -135078616925598 -135078617150367 33048885366664 -44751104895586 -34936372784558 -45695409838457
6371000000 6371000000 -3 2 -180000000000 -66480736416 -1 -90000000000000 2000 20015086795919 10007543397646 10007543398253 156480736416000 23519263584000 89999999998694 89999999999130 -52568556070228 34651749241820 -52568556066115 145348250761894
6378137000 6356752314 -89999999962 89999999091 177221483101 -89999999962 -1 -89999999998078 89999999091000 20003931363083 0 20003931356800 90000000000000 2395901291795 0 84825581809606 -30125167152090 174825581787423 30125166180323 174825581831389
6378137000 6356752314 9187180 -9187180 179396494083 10231372 1 -9187180000 10231373438 19970326371418 2896931638620 17073394732798 89995512132253 90004487867747 26023580037620 26023580037620 8493272332 59798832136990 -693907660 119597663018205
60268000000 54364000000 66101760323 66101760323 -133704293735 80284891985 1 66101760323000 80284893379151 50057959619125 25028979111483 25028979111483 334980500302766 205019499697234 -66852143308445 -66852150426555 77920198696499 -30118310629504 77920198696499 -103585983105496
6371000000 6371000000 -22997846185 -22997851426 -62969128408 -22997871734 -1 -26459608276504 -22997846185000 6445336333001 9235167162 8233630495 269964749388397 270031427751543 -90224981858 -62888688155189 -22997871734000 -20989709464433 -22997871734000 -41979418940250
2305843009213693952 2075258708292324557 86171718201 -86171718201 -179999999999 86503560961 1 -86171718201000 89999999997060 6888204284475380966072 69691497086646185732 6815274263607974006473 294005012336708 245994987663292 -24052607690628 -25240666989454 35994749604357 -112326830782618 -32016616181103 -116637596697670
2305843009213693952 2301339409586323456 63768602789 -57794932168 179921669937 63768602789 1 -57794932168000 89825057553925 7141975117121871954745 0 6454489291039424294077 90000000000000 123954278572961 0 38588148056841 41762658427262 102448877244778 -10187019210706 133580337587654
6378137000 6356752314 28 36 -141898385032 36 1 28000 99325 15796055966150 4320518121110 0 270000000022552 270000000000000 -38811874635086 -141898385032000 36000 -47299461677333 36000 -94598923354667
6378137000 6356752314 -61813337034 61813174486 179714192883 -62074659429 -1 -62074659430869 61813174486000 19996390460077 445369809478 19551020650597 97479546809081 82518146708422 8472078943971 8472078943998 -29705052161653 80782807314113 22856261337840 111199547157938
6378137000 6356752314 -89834066620 89834066620 179999997149 89834067541 1 -89834066620000 89999730012137 20003931740713 20003869424210 61750636 89809102541270 90190897458730 179807349540586 179809098889716 -30124467590183 89712235586615 30125586772374 89904220016391
2305843009213693952 2301339409586323456 47155682303 -47155682303 -179772401205 48599164746 1 -47155682303000 49696179810162 7233982355672889882774 490452022722757202903 6743394735088158068289 283451089329219 256548910670781 -18066202549839 -18071291813199 30289819436235 -77013331874786 -13272483421045 -119935043354678
6378137000 6356752314 -46271182999 46271182998 -179916315704 -82049275054 -1 -82049275938417 46271182998000 20003285047349 4810302487328 15192982559878 191561139973131 348438860027082 -81584550742559 -81584550751807 -71609744642826 -146736918150540 -13218434277406 -169668957877191
6378137000 6356752314 0 0 -179396494076 5304965 1 0 5304966791 19970326370639 9985163185319 9985163185319 270005287178457 269994712821543 -89698247038000 -89698247038000 4594234455 -59798831253389 4594234455 -119597662822611
60268000000 54364000000 -89999999987 89999999987 -179999999998 89999999991 1 -89999999987000 89999999993987 180182955997608 180182955986669 10939 316186938539597 223813061460403 -133813061457410 -133813061458403 -33999056878084 -43813061453368 33999056901445 -43813061464445
6371000000 6370999999 0 0 179999999996 2901896932 1 0 81860844260387 20015086795572 10007543396442 10007543396442 87098103068455 92901896931545 89999999985892 90000000010108 2512847655558 59968155312774 2512847655558 120031844683226
6378137000 6356752314 88240812630 -88241842291 -179981410838 -88260864757 -1 -89397774757080 88240812630000 20003882474810 19974313134941 28813310368 261342218507088 278434627892698 -171319835969157 -171542867514365 29843048765429 -80333951273688 -30376360893638 -82345670382222
6371000000 6370999999 89999992089 -89999992088 179999999999 89999999998 1 -89999992088000 89999999999999 20015086794339 879663 20015085914676 14485091676 179985516739099 89985514908324 89985516738099 30000007917174 179985516736945 -29999992094175 179985516739254
2305843009213693952 2301339409586323456 89997347398 -89997347045 -179562437458 89997347526 1 -89997347045000 89997347643483 7236946132108024272820 1050768279531101 7236944912116813253584 270562870275818 268908932075413 -562870276421 -653521683017 30072855339786 -90651980346284 -30072774212370 -90655046715482
60268000000 54364000000 81 -53 175733020865 17565938791 1 -53000 77005135563941 184323206220825 85762166457791 85762166875479 74063143907412 105936856092588 81539493428051 94193527055121 15842497379369 57616208926781 15842497321210 118116811963237
6378137000 6356752314 65911353326 -4164524931 -179553148770 72276861287 1 -4164524931000 89794160985528 13829064525851 1850714483273 10484037744754 311751995489679 197827332378886 -44354314319049 -88316288748107 69062743117247 -121659440739730 35217777221358 -165224609147417
6378137000 6356752314 -829651 -678564 179396441544 -748720062 -1 -9757875180894 -678564000 19970318351623 9978121971926 9979404760995 90746209571599 89253790276746 89635000109505 89749918921516 -648820303474 59796718232678 -648744886981 119599724778963
6378137000 6356752314 0 0 -179835126296 40499127034 1 0 74183522039572 20009422081063 9992227604576 9992227604576 310404124830739 229595875169261 -89770298744341 -90064827551659 34273883525710 -52780655271567 34273883525710 -127054471024433
2305843009213693952 2301339409586323456 -89999364787 85883527160 -179856510941 -89999364789 -1 -89999998408957 85883527160000 7070998987356222454922 64275506341096 7070958821368365368666 269856221796371 359991151014875 -143778203638 -89847688687630 -31451587045054 -179847298897293 27315780273270 -179848014222794
6378137000 6356752314 89997742394 -89997742394 179999979816 89997742454 1 -89997742394000 89998088588203 20003931458204 1838407 20003929619782 89582275313405 90417724686595 417724686919 417728342004 30125183367319 90416410424251 -30125150199270 90419022418929
6371000000 6370999999 -85314743667 85314743666 -179999999998 -85469863978 -1 -89361762686431 85314743666000 20015086794414 133085085240 19882001708764 255231127681449 284768872364835 -14816214157632 -14816214204302 -31088534379300 -102077949245585 28704766749345 -107302843819224
60268000000 54364000000 -11003096188 10925017030 -179999999996 -89999999987 -1 -89999999988020 10925017030000 180115448159145 80641853344828 99473594814317 180000000014632 359999999985371 -89999999995555 -89999999995896 -72139765994274 -36361 -54855074458182 -179999999976534
6371000000 6371000000 7296749411 7061496119 -29010746397 7402825861 1 7061496119000 7427937376276 3200120173151 1076870253952 1937112170005 271252103772995 267772387758817 -9764367107946 -11452414299140 7402816388438 -9672196028363 7333465400401 -19345126876697
6371000000 6371000000 3509047565 -3509047566 180000000000 -89999999992 -1 -90000000000000 3509047565000 20015086795909 10397731684593 9617355111317 180000000008015 359999999991985 -90000000000491 -90000000000491 -56490952434667 -12573 -63509047565667 -179999999984439
6371000000 6371000000 89999999981 -5259880140 180000000000 89999999998 1 -5259880140000 90000000000000 10592415386461 2101 10592415384337 353957671580946 180000000002008 -83957671580946 -89999999999816 58246706632737 -179999999996584 26493413246368 -179999999998819
2305843009213693952 2075258708292324557 71676732850 34909409177 -99920697442 72692444499 1 34909409177000 73175781767521 2498164631482481035793 267348326916464536026 2169428074130589345069 288659310166345 202727976681817 -19580234287489 -24242472070677 69289299175796 -58340277643987 54572947409662 -87200128342041
6371000000 6370999999 53575803898 41182754125 179999999994 56100270855 1 41182754125000 89999999997310 12050580968652 1579311565075 4170215171836 69940969280276 132177111246234 24407979532423 126008405679005 56100270855000 63711877489511 56075578333807 128480096760640
6378137000 6356752314 -86776216883 10828645271 -179764407092 -86776247196 -1 -89986590386882 10828645271000 11761418653393 1562288257 11201357861959 269751666346677 356707109810586 -248727257531 -89166166316634 -59731108349858 -173622332308246 -24551802903844 -177679403796074
6378137000 6356752314 -32870554034 -29068561420 179504683238 -35409086522 -1 -89590319636060 -29068561420000 16525907462535 2278409009958 3669776492264 103944031514361 68876457180503 24578209240698 141032533425298 -35409086522000 60141053644832 -35409086522000 120787803871627
6378137000 6356752314 64187716473 14077842748 -179816223844 66875189858 1 14077842748000 89920929880384 12603027968177 1316171837749 8302293235178 295568769347510 203951717156765 -27989208540171 -96062469119961 66875189858000 -93787886851725 47427710429082 -158312525852133
2305843009213693952 2301339409586323456 -16855860529 3167629543 -179881020272 -16917273328 -1 -89530325912095 3167629543000 7119694922421157240274 193341054052462382463 4054844940872098513604 268541077716442 286595999276559 -5019537675716 -79586039641623 -16917273328000 -61626297336536 -12517421264944 -122626291339830
6371000000 6370999999 -89999873318 -28456769555 179999999616 -89999873318 -1 -89999999999999 -28456769555000 6843317121759 0 6843294994884 90000000000000 144091595 0 90000068275003 -69485722515042 179999729705823 -48971246036726 179999922691656
2305843009213693952 2301339409586323456 83545923211 -83545923212 179965912309 -84082332929 -1 -84443932993496 83545923211000 7236880689264283532979 7132813777649250156304 104057720918295690220 113479734872563 66520265147786 156350557479621 156352768261118 27321048396239 63304767095338 -32468302421109 70143687260513
6371000000 6370999999 -20202149949 -51256069934 123828327696 -51256069937 -1 -60743485895675 -20202149949000 10634530302282 7085306264558 58400998 138174327653019 89999345456387 72826641336220 123827488484575 -41497420299967 28049239829244 -51256069937000 72889589792009
6371000000 6371000000 34705582415 -20710133445 -179977076612 89927107013 1 -20710133445000 89927113170775 18458862253155 6148455136362 12310407116519 359911331942845 180077928620371 -89949515961127 -89949517897791 89916630946925 -118982448002679 34624662491050 -179899186038875
60268000000 54364000000 -28021561329 52702928684 115824308225 52703292966 1 -28021561329000 53160805400497 127733948171729 121161361254605 191808385348 45697639411910 90224837614928 106139392095807 115541673869406 8531284748716 27664068551050 41139106691911 60060937855213
6378137000 6356752314 89999999542 89999999542 54113111529 89999999587 1 89999999542000 89999999592124 46553 22113 22113 64388624835788 115611375164212 25611375164212 28501736364788 89999999582800 17474794994179 89999999582800 36638316534821
2305843009213693952 2075258708292324557 48357089874 -757927302 179626527398 75032022102 1 -757927302000 89726549378738 5347170338425197135890 1656431629354849458839 3454716176857513793249 23901483664711 163454433666216 71350754748430 91946192677189 75032022102000 82341951661904 47979709657885 163523115348031
60268000000 54364000000 89124624734 -89124624717 -179999999992 89999987302 1 -89124624717000 89999999975948 180182955977786 1020756579479 179162199398306 359999168825548 180000831174436 -89999168922550 -89999173138083 35086141089913 -179999162881321 -32906268137969 -179999178517827
2305843009213693952 2301339409586323456 54367750196 -54367750177 -179999999992 72823405797 1 -54367750177000 89999998698113 7237565827277362151596 1277573997903355782487 5958754044982713610474 329524924097401 210475075887022 -64435447383588 -64539409093675 57404541048282 -125614326782467 1714021857177 -153958486179018
6378137000 6356752314 -80440859263 81924474509 179775904205 83130960063 1 -80440859263000 89800022486144 19898687025998 19259243742662 475364662629 46073636471309 121636254523477 135600919415214 147884093455671 -23541582800672 42638137798742 35903271392389 50625845264420
2305843009213693952 2075258708292324557 84856940383 84858664260 39227175470 85128546087 1 84856940383000 85155212552967 154059496111405591525 73705039004604515153 73464486686303306159 71336112313883 108607189278146 18734069607333 20550033385334 85102942677830 12863351702222 85103489410623 26358001350811
2305843009213693952 2301339409586323456 89278892185 -40166527793 -128257282157 89430036132 1 -40166527793000 89430037609603 5247959070726850387681 17812860450412674748 5230146133898619171743 307776318586773 180746718513154 -37778515829569 -37778706241274 47014084768044 -127166324574366 3433461001188 -127742824517596
6378137000 6356752314 -89999531992 89999206403 179999997478 -89999532054 -1 -89999999999950 89999206403000 20003909007105 850850 20003859867474 90932634831414 36132311748405 932634831445 53867690673598 -30125677597635 143867417489135 30124588509351 143867958904815
6378137000 6356752314 -88131097940 -88149399101 -19741997444 -88149399101 -1 -88168538060406 -88131097940000 71399616441 29146337343 0 261976549924217 270000000000000 -8027664656911 -19741997444000 -88148780353234 -6545736583396 -88149399101000 -13143701913437
2305843009213693952 2075258708292324557 -115697509 4181696371 162000029878 15317632158 1 -115697509000 41744664311926 6488592440449114283648 3286490018059435120440 2693922524410145193591 76152501863836 103335932838186 81655597383700 94660898180617 13133813685858 53057432099260 14820150928729 108234181005419
6371000000 6371000000 89686292626 -89686292625 180000000000 89686292626 1 -89686292625000 90000000000000 20015086796021 0 20015084010769 270000000000000 269995425189638 0 -4574878935 29999529216469 -89823457167461 -29999479120724 -90185692224693
6371000000 6370999999 -85015226852 85015226853 -179999999999 87377024648 1 -85015226852000 89644216311081 20015086794353 19543581874066 471504920250 328218731054642 211781268952461 -121684147108728 -121684147116152 -25730690970827 -30419076825044 34199498155808 -33468220323911
2305843009213693952 2075258708292324557 -60641419188 -16292018934 179135060618 -60644071349 -1 -89619104620349 -16292018934000 4942342229903172242601 17501546445249054249 2759320226955700549679 90715161437705 33229814442348 820531097537 102352653818140 -60644071349000 77241819544014 -51122262247372 146654856915217
6371000000 6371000000 89999998956 -89999998957 -180000000000 -89999999998 -1 -90000000000000 89999998956000 20015086795909 20015086679933 115976 180109762096855 359890132666106 -90109762096855 -90109867333894 29999998956335 -109762095701 -30000001043331 -109762098010
6378137000 6356752314 89999937116 89999937116 141424202917 89999979224 1 89999937116000 89999979228469 13259051 6629351 6629351 19292212328434 160707787671566 70707787671577 70716415245423 89999971311707 27109946146756 89999971311707 114314256770244
6371000000 6370999999 61200731936 15146763912 179927899690 69867763803 1 15146763912000 89965498041303 12366042318771 2339378973047 8210796012938 45599347326025 159109963118098 48176521848160 95622938411921 69867763803000 94754621241428 48771652317393 160893729043031
6378137000 6356752314 -1438288480 658378368 179729193420 -61289263657 -1 -78827116710557 658378368000 19921625339555 9816593533709 10081141587948 151198258873739 28793948376333 89069421321785 89515011689066 -50425316136337 40620443036472 -48831654027123 140682880578803
6371000000 6370999999 72812763618 -65840414005 -179999954657 75017459555 1 -65840414005000 89999954825154 19499529222156 947372386521 17882894677274 298968496214156 219172549473924 -30090878066852 -53372287656526 44096711382988 -128342892546064 -11943398233062 -146617460594629
60268000000 54364000000 22 367 103508224121 399 1 22000 414845 108877716724319 82395736812567 21921039375607 89999999640635 90000000141226 78332248775981 82668258654046 263919 34502741373667 392521 69005482747333
6378137000 6356752314 89999814615 86599470177 179999998040 89999999998 1 86599470177000 89999999999994 379834909806 20706388 379814203417 618127459 179999999966282 89999381872541 89999998073659 88866625599584 179999997972565 87733056848176 179999998023136
6378137000 6356752314 27712420443 -8532400125 -179465333378 82306782227 1 -8532400125000 88610468975728 17895065084957 6904614157832 10953888828613 351280112820817 187805130330624 -85903031304360 -88348420257301 78617937077510 -38053432686746 44731510248246 -170637592654796
6378137000 6356752314 -88693873644 -88693873644 14647490828 -88693916377 -1 -88704525808794 -88693873644000 37290961150 1180189087 1180189087 90463435748329 89536564251671 463556185281 14183934642719 -88693916377000 4882493572860 -88693916377000 9764997255140
2305843009213693952 2075258708292324557 -89999617658 89999617655 179999872488 -89999917431 -1 -89999917432437 89999617655000 6886585112986315266443 16693436970006795 6886568419549345111177 167528387755282 12471512813160 77528387755551 77528387757855 -34090590401556 167528322826450 34089656519032 167528424604693
60268000000 54364000000 61075998082 -61075997941 179999996049 61076336761 1 -61075997941000 89999988121321 182658052379788 162084994031 177529235376239 89741807096177 90258246643520 294988634760 9334316556294 31488930176342 76791443424689 -26804866137991 109541686789933
2305843009213693952 2301339409586323456 72423423150 -72423299158 -179999999755 74032397380 1 -72423299158000 89999960283069 7237481925177038126087 300074843219549088019 6936322929975055314537 294356925499155 245642210205996 -25402263703284 -25500013893576 35876160107123 -103528411074872 -21665342653122 -121966141337340
2305843009213693952 2301339409586323456 -58157704888 58157704889 -179930684630 72599622195 1 -58157704888000 78645079344014 7236745854318683265406 6144499806435900881768 1091812511889536281100 325456321839056 214543678162051 -120216149583149 -120252108407892 -2715317768717 -29418831095540 53361640900841 -55157578286117
60268000000 54364000000 95647100 -6103747 145855753199 216137678 1 -6103747000 286157943958 153421874438336 60473453004565 86930277987577 89825164650798 90194886719798 57491218988436 63212600422335 212960532557 48618604970258 170967696986 97237369854417
60268000000 54364000000 -3608324 -3571550 165148387652 -6046872 -1 -34712493940317 -3571550000 173715465247298 50633641642890 51044499444343 90004376942349 89995598584288 48136556286489 116621235726502 -6046872000 55049462516103 -6046872000 110098925138190
2305843009213693952 2301339409586323456 631 52 -179648437560 76437645 1 52000 901442657964 7229870984951286861514 3614916499783045815882 3614933931977729399211 270076288352899 269923711647099 -89823746847955 -89824257555801 66197252994 -59882790571280 66196963496 -119765646989296
2305843009213693952 2075258708292324557 -2954260895 2954260721 -179982227744 -87608016972 -1 -89947745932158 2954260721000 6887310580502103947788 3346481870668299319330 3539344562972858557778 182660263844466 357339736155872 -89482234792188 -90277645972077 -65920498917187 -4961803861488 -61325639373324 -175759163541799
6378137000 6356752314 757581 -123050958 180000000000 -89999998971 -1 -90000000000000 757581000 19990408956432 10002049498091 9988359458341 180000001032462 359999998967536 -89999999994581 -90000000007636 -60083590462418 -1784691 -60206465036367 -179999998208628
6378137000 6356752314 23810346743 -23810472649 -179983191784 -88402853934 -1 -88408459717280 23810346743000 20003891442670 12637329947542 7366561310872 181750688927117 358249309384274 -90694312086183 -90694371273189 -36407476305764 -1877565354583 -83545243175331 -166426052608289
6378137000 6356752314 38388787782 -38388787783 179990623879 -89112051284 -1 -89112051301536 38388787782000 20003923343466 14253222425723 5750700917743 178864774229855 1135225770161 90696886270219 90696886270404 -21842915105181 1056395640339 -81739505688175 6825670214804
2305843009213693952 2301339409586323456 -1087613890 1087613889 -179934384037 -13019985413 -1 -79258576020182 1087613889000 7241088680907488704098 3421010084277779823838 3809218964469082631569 257049216942557 282950783057525 -85128568523302 -85405502387306 -11774435847213 -59524423351806 -10669061058977 -120779505283694
6378137000 6356752314 -58797725580 58798212313 -179999996282 62265246717 1 -58797725580000 89999648959091 20011215404101 18334906264140 1661592423577 296042852161586 243958789486278 -149980250728102 -150263579769487 -13291297379020 -53009535223481 38873097128421 -85128220757072
60268000000 54364000000 89999999918 82996645627 179999999975 89999999918 1 82996645627000 90000000000000 8152788459099 0 8152788308898 90000000000000 179999999326325 0 90000000643660 87669078605316 179999998628769 85335508954781 179999999637884
6371000000 6371000000 0 -17649838 179999964053 -88782001820 -1 -89883307230739 0 20013124582046 10007543398010 10005580382036 178782001820000 1217998237799 90000000000000 90000339311183 -59971708152817 2108024101453 -59989346037833 177890815942408
6378137000 6356752314 -86337219750 86337219750 -179980968200 86337844245 1 -86337219750000 88197398935950 20003933530711 19996234333433 7559276150 271057306392201 268942693607799 -178901885283743 -178921498150170 -29988364339367 -86810927844953 30125632644672 -91043193686065
60268000000 54364000000 65798521 26793028 -177509498598 13968419801 1 26793028000 82513256285737 186319789163786 85371386261199 85523873197945 282646168838150 257353716868258 -81169809324501 -96198239287234 12711504643568 -58568589390984 12695237238638 -118946757613432
2305843009213693952 2301339409586323456 -89999999995 89999999994 179999999992 -89999999995 -1 -90000000000000 89999999994000 7236946949106648858743 0 7236946948988564963020 90000000000000 56442690238079 0 33557309753951 -30072818206599 123557309751046 30072818200326 123557309756826
60268000000 54364000000 7738232164 -7738232165 179698753271 -7738232166 -1 -89094244908720 7738232164000 188885741862055 170932940426428 874277216 90000159454299 89999887248784 162503591024037 179697915889790 3108735273488 59998640741720 -5236750466760 119521930947922
60268000000 54364000000 89924269249 -89924265351 -179974162117 89933000118 1 -89924265351000 89936189336811 180182933839788 41164874815 180141766178264 297783923654457 242210479850944 -27783944294416 -27785987917829 34042980006467 -117733542681108 -33955056567642 -117816009101926
2305843009213693952 2301339409586323456 -26068903242 26068873814 179999999990 -77619469199 -1 -89999998372810 26068873814000 7237272056167096278729 2545930303956357268581 4690689167605490648506 166170036357435 13829960109551 83808679646396 83884169401181 -77190924433837 68707390154186 -32530865852214 165812091471005
6371000000 6371000000 62798145813 -58119096460 -179999999991 89999989886 1 -58119096460000 89999999973363 19494800246448 3024708180919 16470092065528 359999977874843 180000019149669 -89999980321851 -89999983730101 58761537304664 -179999967055175 321220422332 -179999983673398
6378137000 6356752314 -89999783442 52032996819 97708849700 -89999783958 -1 -89999785399006 52032996819000 15768984007141 1668775 15768980757959 93956048768894 351616880 3956048768922 7708574649618 -42846262332869 97708373669725 4618397277516 97708590902704
60268000000 54364000000 -2416 68626154092 97472540684 68824142216 1 -2416000 68985150198148 93917716433344 89383580952991 3363752214898 23241626118641 97509969042886 86595496359928 89415153764820 32349334417761 12946023010345 58393245175107 36574972086689
60268000000 54364000000 2019357435 1016277916 162375673547 2029397867 1 1016277916000 38560957315413 170728763511801 5410145839202 56883518988413 89818070928121 91584738994705 5145944508956 108286025207568 2029397867000 54130606007572 2029397867000 108261229332365
2305843009213693952 2301339409586323456 -86 41720095992 132694136565 41720120638 1 -86000 50567609090659 4904033541868252801665 3616499626890693716176 2264510967582930839 48335514068319 90050125697679 89868711020415 132618815348207 25729213248484 32657326567461 41144574953836 78390336056267
6378137000 6356752314 -89999997097 46010147731 -168786390414 -89999997528 -1 -89999999435461 46010147731000 15099179987268 170003 15099179589976 238378789190041 359999996434983 -31621210809959 -78786387872975 -44855680787938 -168786385406840 580187775230 -168786387884872
6371000000 6370999999 -1671 1669 179999999969 -20883486879 -1 -22338374057485 1669000 20015086792521 10007542875297 10007543917158 110883486876005 69116513123995 89999995607098 89999995607737 -17981566423411 58286225595850 -17981564667652 121713775295329
2305843009213693952 2075258708292324557 -89999974069 75159801882 -152404049967 -89999987984 -1 -89999987987878 75159801882000 6228082069454591325840 1027530975120475 6228081041832937410341 207605661156183 359999952725652 -62394338843819 -62404008340296 -40136364064624 -152403997026060 21458910244891 -152404010567138
6371000000 6370999999 -85003587002 -6873611798 179999999966 -89999952563 -1 -89999999997059 -6873611798000 9798808414712 555575776860 9243232637801 179999455331711 47780419 89999457401367 90000005684341 -65622145936761 179999901002523 -36247878870484 179999970904794
6378137000 6356752314 89730877121 -5471651291 -179998419492 89730879201 1 -5471651291000 89999992573027 10654217510331 118182299 10607014411323 270225264439112 180271253891975 -225266924065 -89974147387129 58595823623505 -179532824602595 26627178940070 -179838219466459
60268000000 54364000000 89999999957 -81519873408 -134835198530 89999999968 1 -81519873408000 89999999969507 170318797932182 33494 170318797896784 311910765949331 180000000217538 -41910765949331 -44835198325476 37480155487527 -134835198297707 -26861704152684 -134835198334877
6371000000 6371000000 65096436237 30714675893 -180000000000 89999999998 1 30714675893000 90000000000000 9361377210992 2769149945815 6592227265177 359999999995250 180000000002326 -89999999995692 -90000000001188 86840601139667 -179999999964955 58777638516333 -179999999997889
6378137000 6356752314 -89999993402 -62146231587 179999999982 -89999996247 -1 -90000000000000 -62146231587000 3108738631971 606125 3108737772214 145332803420867 8038584 55332803420867 90000007090181 -80721644598390 179999984115515 -71438487890787 179999995909441
6378137000 6356752314 -2970701 2970700 179609249557 -46862980004 -1 -49720264696527 2970700000 19989886755119 9993636721340 9994538436641 136766960667938 43233039332062 89790627020416 89813074132310 -39230177394490 49767945766698 -39226366067357 129844977113999
6378137000 6356752314 89999997736 -89999997735 179999999994 89999999997 1 -89999997735000 89999999999999 20003931458129 252875 20003931205254 75921991538 179924111528125 89924078008462 89924111522157 30125169090751 179924111520405 -30125164527460 179924111523876
6371000000 6371000000 72887137050 72889162712 60980638611 74441623745 1 72887137050000 75142076252354 1916094359157 802413090736 801865231421 65716644238044 114268767149173 25270472952038 35725429990414 74373827617876 19796738354841 74374279630877 41180949883328
6371000000 6371000000 46776776917 -46777124882 -179999999845 -89985604725 -1 -89988029911233 46776776917000 20015048104076 15208883889921 4806164214154 180021019832826 359978980031343 -90015316965582 -90015316996986 -13223104745588 -18699471801 -73222983183861 -63065637177
6378137000 6356752314 -41691250473 28880800280 -134453995279 -41872516070 -1 -41896203848067 28880800280000 15698977172051 536201173422 15132041580160 265701926251357 301678884542059 -6446884258923 -6817107428065 -29757460965497 -57083630198229 -563810031256 -95965253355984
6371000000 6370999999 -25819288642 25819288276 -179997031622 -25819288769 -1 -25819289577439 25819288276000 20014789677166 609838487 20013885258169 269997346454785 270005228150602 -6092622362 -9035643907 -12581404287262 -62538946492411 12574085008794 -117461227425148
6371000000 6371000000 89998992845 89998992813 96884078495 89998992845 1 89998992813000 89999331865564 189369970 0 892743 90000000000000 90456729131919 0 96427349363010 89998992845000 32294696056442 89998992845000 64589392112883
6378137000 6356752314 -71 -29 179974524501 -87586762698 -1 -87586762794869 -29000 20003871541343 10001935768345 10001935772993 177578653997200 2421346002800 89987262249107 89987262250129 -60036240390788 4183677793331 -60036240349216 175790846712942
6378137000 6356752314 -89972936119 89972936119 179999934407 89991906054 1 -89972936119000 89993788385144 20003931457880 20001046936602 2884520964 17401645890538 162598354109462 107401558596510 107401578473426 -30099145651989 17396923858632 30151187195806 17406288606713
6371000000 6371000000 -89999205201 65546889288 180000000000 -89999564224 -1 -90000000000000 65546889288000 17296126972869 73909481 17296024944574 146750595689061 1052730201 56750595691589 89999041699340 -38151648609818 179998699372521 13697620339858 179999147910904
6371000000 6371000000 -83888664809 -24567468523 -179999999921 -83888896542 -1 -89999999991936 -24567468523000 8357690421731 5929027589 7259110223434 269501988641691 353277927774345 -500857637690 -92805448611268 -73668124484117 -161374499182968 -49388041102393 -175632642721810
6378137000 6356752314 -84484397967 2758647908 154348562418 -85151728969 -1 -87597448009126 2758647908000 10938028151028 294074048920 10307986476510 118438908359383 4870122537249 28550391512780 64140741726207 -62578197999615 144723888264961 -30058531488774 151310124868918
2305843009213693952 2075258708292324557 -112075608 -51102929414 156508777955 -74698958716 -1 -74698959850047 -112075608000 4957928505587264713049 3424500969084141207483 1533427514785316635201 163091366883267 25831090681878 87416641637012 87416643492448 -45474829386789 14829323549009 -74466429600203 77329662700422
6378137000 6356752314 -62814876489 62814876488 -179755018598 -66104054572 -1 -66104054573537 62814876488000 19998392088191 1490501660575 18507890427616 242470624640669 297529375363062 -30367316220205 -30367316220219 -39032945885285 -99252901268219 15187116523049 -127129792142018
6378137000 6356752314 89204114027 61312753285 -179992390876 89679382159 1 61312753285000 89999896915650 3298011001494 81363787329 3201438263972 336243219167611 180668444560102 -66245257352771 -90578877948088 81015800517779 -178550343116563 71170481221670 -179638250366779
60268000000 54364000000 -89999916768 -53553544778 -179999972986 -89999999998 -1 -89999999999961 -53553544778000 40790583052574 97057668 40790485994906 180001376772864 359999999996500 -89998623227136 -89999972988851 -78284847493998 -179999972979159 -66240413833809 -179999972984213
60268000000 54364000000 12 -13 -180000000000 -78143949324 -1 -90000000000000 12000 180647778932169 89858780127970 89858780106001 193101285874503 346898714125497 -88049298531665 -91950701473069 -61397848226703 -21299374978986 -61397848244988 -158700625008058
2305843009213693952 2075258708292324557 89968371526 -89968369818 179943518282 89968371526 1 -89968369818000 89968442761492 6886583851153133091669 0 6886570282010301623573 90000000000000 90595432635770 0 549708245793 34090506189330 90524836002832 -34089715507307 90563822660795
6371000000 6370999999 77232363629 -77232363630 179999999994 -80485677407 -1 -83402472024957 77232363629000 20015086794309 19063964236862 951122557377 131587295567857 48412704437115 137699558557905 137699558561674 21137070235350 43984423318781 -37928235603878 55204137462499
6378137000 6356752314 -160453948 -65829015926 172903871688 -86839878853 -1 -86839878864271 -160453948000 12660525449043 9984145106903 2676380341983 176829257213955 7741657584064 89974494500440 89974494525930 -38205351232671 2474649436080 -75825678078279 12603982296040
2305843009213693952 2301339409586323456 -25112069612 -15978593722 179929029146 -37190096772 -1 -89906589885041 -15978593722000 6292656742827473457592 1825599862609364457939 2528685556616896209265 118344197320034 56008280997902 51780963259607 112198215994783 -37190096772000 60257469167639 -36435306014115 125547897874748
60268000000 54364000000 31796296533 -31796296534 -171334833420 -61456783923 -1 -62426525289988 31796296533000 177894886747486 122155421586461 55593159495347 216273658708785 323726341290825 -103489498099603 -103758851357383 -25297328245372 -31479038646271 -61291713178333 -96959473418598
6378137000 6356752314 89996236776 83076087821 179999999096 89996236776 1 83076087821000 89999999999941 773981727675 0 773321248351 90000000000000 179968781646559 0 90030989792556 87696069424003 179937453164298 85386154579895 179984357253658
6378137000 6356752314 4472570347 -4484317244 179398319919 -19769469652 -1 -19769469670726 4472570347000 19970205632721 11465420149728 8504785482982 109217118027615 70785504098759 102243659004134 102243659004237 -14246111240286 57323354430737 -18908865396294 119815724652149
6371000000 6371000000 88011003238 -76161575357 -180000000000 89998596417 1 -76161575357000 90000000000000 18697490579298 221166294001 18476324190726 359959559741474 180005868197706 -89959584106285 -89994302132058 35938806256911 -179993284657920 -20111384572413 -179994816086757
6371000000 6371000000 23452432614 -23452415787 -179992659193 23452836519 1 -23452415787000 23452836520318 20014337963764 36319516588 19978018445979 270141701802013 269855376644278 -356041930901 -356041942636 11593812636148 -62133647707675 -11361687415533 -117948002514247
60268000000 54364000000 -33876052936 33876052936 166584738302 33916162471 1 -33876052936000 42657896955886 174786996422634 170755535394370 2633882168583 88366938949508 91633061050492 162103045745409 163656980515578 -15099820298148 58199121700906 18616608660745 106801878928883
6371000000 6370999999 -29272084173 29273892255 -179999989628 42264453331 1 -29272084173000 89749913969162 20014979511117 15193325231934 4821381775320 301964075386866 238037548913124 -128081838097319 -128085149618299 8942217548963 -48052387728978 40120503652563 -106093370340335
2305843009213693952 2075258708292324557 -89670137463 89670291141 -179999999710 89670291141 1 -89670137463000 89999999311283 6886599400597762478154 6886120491025554464457 0 271748999801858 270000000000000 -178138834081528 -179999999710000 -34076464492636 -87991799301040 34102452226127 -88398208386649
6378137000 6356752314 -2 3 179740914772 342 1 -2000 64632756666378 20008667107136 10022337387203 9929401484836 89999999659152 90000000340840 90032188575266 90543583612124 295522 59913638257333 298007 119827276514667
60268000000 54364000000 -89999997138 89986001183 179997068381 -89999997138 -1 -89999999999854 89986001183000 180166637078977 0 180166631837444 90000000000000 11713884456 0 89985355448831 -34004870748984 179985353211131 33987434281443 179985356733415
2305843009213693952 2075258708292324557 -4101385 60248084285 163378886619 72043398566 1 -4101385000 81722491265437 4756714539859298788536 3423094891758254530896 1037096596599230400508 19803525138624 140806323091423 87021864660720 108769564541550 42939168746906 16106841587533 71169404668367 69091195164031
2305843009213693952 2301339409586323456 66771360356 -66771360357 -179901405692 -66852871743 -1 -73735775984313 66771360356000 7236480873616119585571 7155250924226301832968 80599687776582479847 265334329732104 274665670239364 -174786455978052 -174826230059755 25617922706939 -73048131113453 -29231485690538 -98672394471196
60268000000 54364000000 50553075075 -50553063922 175235153800 50553075111 1 -50553063922000 75441569903043 180934070740121 1966575738 175973004222821 89997857672484 90037768539345 2774268500 6998627260332 26828654553592 68799785446576 -23042477114135 109716711519345
2305843009213693952 2075258708292324557 4876324 -4875434 -162000007435 273457586 1 -4875434000 273459796232 6519617811392836602529 3222804033063694934391 3296813778160493293649 270246073049842 269753926935874 -80080512035363 -80080512039554 239221549311 -53999809335001 234345668856 -108000223543203
6371000000 6370999999 -81565566269 -53221737307 179999999980 -89999998143 -1 -89999999997525 -53221737307000 5027422462812 937866240151 4089556222661 179999987339575 3101618 89999987476505 90000002464268 -83363534923697 179999986503660 -68292636115975 179999997799578
2305843009213693952 2301339409586323456 -2 1 179648454863 -177868930 -1 -571918333029 1000 7229871681335916769445 3614935499398020152110 3614935538213282538199 90177521531972 89822478468028 89824218951560 89824234946960 -154038960281 59882699436822 -154038958781 119765755426185
6378137000 6356752314 -62439510676 63015153422 -179720029140 63015153425 1 -62439510676000 85263421820965 19988289605379 19347115155270 46666521 281267200783193 269999178902187 -167060245366959 -179719107724516 -21479859530667 -65675795652643 31507553596301 -95330177898115
2305843009213693952 2301339409586323456 -484264 186527111 -179999999374 187200252 1 -484264000 89999933302487 7244000206544302635374 3620888827706885642646 195220289404643898600 270186834003961 269984169953690 -89972146963695 -175149123665026 162069500190 -59999708028653 187200252000 -119999839951506
2305843009213693952 2075258708292324557 4934760528 1915668063 162433375339 4968698700 1 1915668063000 49334975965911 6522332110285290025702 242735071673755525952 2439153451497397691722 89477211078245 94128982538865 6049767919368 101769097714366 4968698700000 54187431410701 4928244858147 108374812172103
60268000000 54364000000 81724661794 82378430175 150344777261 87275649959 1 81724661794000 87961428815932 17949924885333 9091520607461 8284683956989 19325404431347 158961075347416 70860584307802 81214304105056 86187883181992 26447765090109 86635608677133 117162369279709
6371000000 6370999999 -89943700066 -14380888875 -157664704004 -89978606420 -1 -89978609537804 -14380888875000 8414252223332 5790680581 8408461400300 202333251400592 359977914390772 -67666758321854 -67670189336358 -64828340220220 -157624667225605 -39604616006700 -157652488123366
2305843009213693952 2301339409586323456 -544 134 -179760012340 -1604 -1 -46992363317056 134000 7234361262084131299732 2818636495196783568231 3807416361111888881115 269999998494014 270000001595271 -70037714844860 -85153012874256 -1578959 -59920004113333 -1317844 -119840008226667
6378137000 6356752314 30559715960 -5932936371 -134462929862 36370791446 1 -5932936371000 36370791798131 14547127195032 3443645521497 11103481594226 290711812437819 234140702965889 -36621391698557 -36621392582317 35354972557259 -52148454752331 19213085220014 -98227708229830
6378137000 6356752314 15298325134 -15298325135 -179946849954 -15787115411 -1 -84960130041165 15298325134000 20029342610003 18405571416388 1567229820854 266066888233556 273933111762490 -164815405161398 -165343104335029 4224968445819 -60010027166063 -10988160544774 -118336278614503
2305843009213693952 2301339409586323456 -283168 283109 179998696974 -283168 -1 -89787950501442 283109000 7243967018378626868659 0 7182891618625935183824 90000000000000 89999994231121 0 1517606629750 -147548420 59999565658326 136041956 119999131315723
2305843009213693952 2075258708292324557 -15866093840 -4273504428 94512697593 -17814720046 -1 -17814720064114 -4273504428000 3749835928997774950104 981635863513594337976 2768200060790236339695 97448896550412 74323147480776 25243939679470 25243939800886 -17666477554712 32180979863530 -13278089906867 64008473202514
60268000000 54364000000 -14391057971 61844636943 -137932834381 61844636943 1 -14391057971000 69977770181379 127621008395234 103354031473031 0 328415760161958 270000000000000 -92720384354502 -137932834381000 27306199958973 -21709221873225 57671555839000 -61323357672305
6378137000 6356752314 -89989848008 89989848009 -179999928706 89989848009 1 -89989848008000 89993674289700 20003931457890 20003930953887 0 270025430915689 270000000000000 -179974461881589 -179999928706000 -30125161741185 -89968642525699 30125170827825 -89980388441948
2305843009213693952 2301339409586323456 -89999995662 89999995663 180000000000 89999998254 1 -89999995662000 90000000000000 7236946949085390131709 7236946788993938738911 160084313769862 23733909594819 156260281757595 113733909584090 113739718242405 -30072814215233 23733908580230 30072822191516 23733910598679
2305843009213693952 2301339409586323456 -83034030938 -18717913875 -135937279447 -83034030971 -1 -85285769969859 -18717913875000 3098431774618077669055 27407378711280984 2862100994459872539264 269994436889423 352630157986631 -5604480831 -48326815389761 -69096438095940 -119665089816024 -44167975045521 -131499890299145
6371000000 6370999999 -89999979336 -89999979336 -129956805584 -89999991258 -1 -89999991259958 -89999979336000 4164172 2081985 2081985 205027587143599 334972412856401 -64972412856403 -64984392727597 -89999989259045 -29450575609054 -89999989259045 -100506229974946
60268000000 54364000000 89999530886 -89997799796 -179999991030 89999999995 1 -89997799796000 89999999999907 180180937356233 547038531 180180390317702 359999389319232 180000130205607 -89999389319232 -89999860826056 34000359491969 -179999860822147 -33997035784729 -179999860828301
6378137000 6356752314 395636 -395635 -179793766390 12184974410 1 -395635000 70064247399316 20013577512825 9985699912747 9986115775269 282145335299557 257854664700442 -89703186061087 -90086928189496 10546584345057 -59366942330741 10546183640815 -120426949801187
6371000000 6371000000 -7732 -1712616086 -94230716385 -1717292598 -1 -1717293368225 -7732000 10477767046574 10007514708695 470213705127 268282707402017 270126668022250 -89999742106674 -90000089695475 -894880751859 -31398160298142 -1527607116312 -62808754661984
60268000000 54364000000 57185630327 32860043067 -170587294454 57187797264 1 32860043067000 86039145223495 118004215759116 437199344021 51900062977177 270600697462537 222300011557822 -714737912497 -108071671525728 57187797264000 -64307158750279 55434331251092 -128028816130793
2305843009213693952 2075258708292324557 28247703835 16591402314 -175048120838 28249856829 1 16591402314000 85488427639188 6444373434583575762263 25634610654023941602 1969773492928563086093 270334879816185 248759183551231 -707532780789 -123503416048269 28249856829000 -59290371400543 28249856829000 -118580750858061
6378137000 6356752314 63776957069 -63776957069 -179999651943 82628464914 1 -63776957069000 89967039224479 20004482635096 2816692367093 17186682918962 343109680418392 196890319581608 -74761597010152 -74838872602946 54802491002099 -154255299830057 -4635017930455 -165399015073028
6378137000 6356752314 66368434264 -230055044 -179740557522 68977532190 1 -230055044000 89886614985348 13711601004003 1232733170158 10027057005094 296488851306644 201087159751571 -28543807602721 -89760926894127 67591883271667 -110996110121174 37775751156329 -162373644769933
6371000000 6371000000 -77328951751 -14562022979 179999993181 -77341289806 -1 -89999998551492 -14562022979000 10621684759185 62675507737 8347054247935 92507919503898 13086189311207 2570440345910 93344852459220 -73037244351751 135923129557496 -45312119321768 170220627394579
60268000000 54364000000 -89996263998 -4938236137 179999621252 -89996264012 -1 -89999999975304 -4938236137000 85868854981227 11926738 85862011651750 90156854951633 4154281234 156854951966 90000533814519 -64948318325784 179992355690686 -36990308494853 179997338948506
2305843009213693952 2075258708292324557 7362200 7455869 158215230228 201923420 1 7362200000 201930549711 6367300380732205148902 3184129164087730347680 3183165835667183839796 89818389611518 90181607293172 79119516632627 79119650340273 176069945204 52738302456494 176115814693 105476927588687
60268000000 54364000000 -20835510 -69679924044 154431923538 -69679924044 -1 -81485532912162 -20835510000 116466716554827 89416819084828 0 157680587553233 90000000000000 86717483421923 154431923538000 -39666258464364 16384692757797 -67270483180752 59247819254809
2305843009213693952 2301339409586323456 41732 2546 179710958099 34755592106 1 2546000 34755593128221 7232162539074351546462 3616079889888426297236 3616082649067719560423 55296854527847 124703145472175 89855450865557 89855450869130 29591888054559 54832738328864 29591865570825 124878237876736
2305843009213693952 2075258708292324557 67623363183 -26866226287 179999999998 89999997583 1 -26866226287000 89999999999085 5320789506757220175503 983670374756144825912 4337119132001065390212 6455957 179999997048488 89999994019359 89999999299113 72138254854754 179999991710935 26459524688954 179999997797889
6378137000 6356752314 30353063428 67121779667 -141896711615 77813845978 1 30353063428000 77813845979767 8733402832751 6555492532449 2177910300156 345806626660531 212898666010210 -82692988348024 -82692988354224 55368771349528 -10936989994748 76180709433932 -54091793651606
2305843009213693952 2301339409586323456 89999999980 -89987090161 -179999999998 89999999980 1 -89987090161000 90000000000000 7236426382961909834890 0 7236426381695116970826 270000000000000 180000088762966 0 -89999911235159 30077140455876 -179999911223535 -30064173725413 -179999911246654
6371000000 6371000000 89999999994 -89999999993 180000000000 89999999994 1 -89999999993000 90000000000000 20015086795981 0 20015086795620 270000000000000 238997280866126 0 -31002719133874 30000000003366 -121002719130410 -29999999996514 -121002719137338
6378137000 6356752314 -89503315466 70978519883 179999154574 -89503315466 -1 -89999992482589 70978519883000 17966563455748 0 17880813438314 90000000000000 1524639827319 0 88562934252746 -37019537276760 178186832251457 17086868009448 178712494662097
6371000000 6371000000 89998595316 89998595316 -14909807958 89998596948 1 89998595316000 89998607189389 40609993 7527022 7527022 272762170269685 267237829730315 -2762170270514 -12147637687486 89998596948000 -4969222036497 89998596948000 -9940585921503
6378137000 6356752314 17 -17 179999999993 36489907958 1 -17000 89999999337105 20025682307178 9991084388868 9991084395204 53602045075558 126397954924442 89757186360086 90242813587103 31058489511823 54345576922056 31058489492135 125654423087448
60268000000 54364000000 -89996474009 15778261 -179999910556 -89996736712 -1 -89999999994496 15778261000 90111038891731 1557341537 90104982295023 247743156686749 359996382314635 -22256843351283 -90000452450969 -63655801603754 -179993692643742 -33991599285022 -179997902020106
6371000000 6371000000 9803869828 6454501030 -179999999999 89999999712 1 6454501030000 89999999996503 18207238441105 8917402811653 9289835629452 359999999707732 180000000289837 -89999999950234 -90000000031582 64384412875333 -550917 61035044077333 -179999999511266
6378137000 6356752314 53536763703 -53536763703 -179960449138 57854737914 1 -53536763703000 86251845629854 20011131691109 2031002414447 17963378315015 296429169252508 243570830747492 -31714928668278 -31997063728461 39347184689670 -90911666023224 -9892243812228 -128106771608609
60268000000 54364000000 79 69 47353012567 82 1 69000 83278 49809451684593 14750717407442 31031533195385 89999999980176 90000000039965 14023260307901 17851853014407 82000 15784337522333 79129 31568675044667
6378137000 6356752314 -87974708913 87974708898 180000000000 -87974708918 -1 -90000000000000 87974708898000 20003973659042 15898652 20003857460091 90004025192105 89991949615816 4027708115 29437430280 -30105037316597 88847487887892 30103703383479 91189942075668
60268000000 54364000000 647 -242 162366761782 671 1 -242000 208651324730 170789543003656 14583904266003 105453502901905 89999999839569 90000000564532 13864673844574 62113880466049 671000 54122253927333 420994 108244507854667
60268000000 54364000000 -89999294455 88387395727 -179999998420 -89999294455 -1 -89999999999981 88387395727000 178303944707726 0 178302652702464 270000000000000 359974926424155 0 -89975169446639 -34668147007526 -179974606664333 32655806319349 -179975464315903
60268000000 54364000000 592743966 -422912946 -180000000000 89989206661 1 -422912946000 90000000000000 180037598027281 89584154421923 90453442810399 359988033969571 180011965774628 -89998104272894 -90001723136037 64076243603886 -20861840940 63279873340556 -179979712120020
6378137000 6356752314 2497477017 -2497477017 179954950264 43453400402 1 -2497477017000 85729807185283 20018032233220 9590703084806 10395473454871 46699998537249 133300001462751 87150842312795 87544419595870 38094674245567 53053286303519 35011767188642 129783246348299
2305843009213693952 2075258708292324557 -89809122252 72646014641 104553841235 -89814806077 -1 -89814806344644 72646014641000 6120758301465458055412 2067378099263666961 6118690875539275563649 104017243633205 627340353124 14017318352089 14017649258361 -41159327496795 103837878752083 19278158474324 104044666064830
6371000000 6371000000 61635900099 -5493477715 -179999999999 61638095852 1 -5493477715000 89999999999431 15298803648112 40982044132 10702026929503 270682685743035 208504716457981 -775815794648 -87023947462866 61309454782894 -96476297765946 34132039149787 -155558571703864
6378137000 6356752314 131 -131 179629042985 141 1 -131000 52141999716585 19996213596773 2408471576084 17561854794268 89999999948021 90000000051979 21635668281636 21868217193210 110903 59876347661667 -20144 119752695323333
6378137000 6356752314 -1062479104 -528255620 -67242989280 -1070534239 -1 -1070534240084 -528255620000 7484848321156 780252378748 6704595886567 269869352819635 270928014820516 -7010329645780 -7010330147486 -1031818664027 -22416258788373 -844228695927 -44831028963381
2305843009213693952 2301339409586323456 -67888758360 -30723907906 -179867447569 -68612405595 -1 -89956659852632 -30723907906000 3807429713186415739724 231610851518584248050 2282950581391646887720 255661849550952 334866937093875 -15423990153231 -103367746360200 -68612405595000 -85999234841124 -57433990118802 -155528471672341
6371000000 6370999999 48 17 -148727493762 91 1 17000 121650 16537742758895 6467670451921 8810322795978 270000000077311 269999999910602 -58165157773751 -69494357306587 89979 -49575831254000 79079 -99151662508000
6371000000 6370999999 41113825789 5694634236 130044126243 41113827021 1 5694634236000 50841406045523 12946762042564 1414210588 9042461267882 89988899712661 130787172911672 16881100874 46604725351811 41009744723580 51508976075190 28994519312335 97187435804804
2305843009213693952 2301339409586323456 89999999035 -89999999034 -180000000000 89999999998 1 -89999999034000 90000000000000 7236946949081979026810 38911909620792 7236946910170069232992 359881252185427 180118624887053 -89881252185427 -89881375112960 30072819173110 -179881375111797 -30072817233610 -179881375114109
2305843009213693952 2075258708292324557 -60906790310 60876484509 169898100285 -60906790310 -1 -60976085290671 60876484509000 6770686045269863087307 0 6729074903722847602883 90000000000000 87569477816600 0 1966173788830 -29527649851246 70642293985195 27185319519870 102379887245717
6378137000 6356752314 53820782139 -53820822676 179649819575 -54587067265 -1 -54640183840406 53820782139000 19992613202338 19107264824431 885318112827 100988472826821 79011811972222 166123992780564 166124460920404 17852289939526 63104224110298 -30164159260366 100632319520947
6371000000 6371000000 48721721606 34499085462 -179999975574 48896673314 1 34499085462000 89999986626181 13861953141174 465552391762 4588549483280 274783457188570 232911755654346 -6353747494071 -126841457339014 48896673314000 -63193753760007 48896673314000 -126402321415256
6371000000 6371000000 48431336630 48425750297 -44802860001 50647609192 1 48425750297000 50647609193303 3257513330710 1627702704357 1629810625444 287128413259097 252851162618904 -22387779855770 -22387779868662 50395718134617 -14729900885807 50393761001759 -30075236638245
2305843009213693952 2301339409586323456 89999992428 -89999912345 180000000000 89999994182 1 -89999912345000 90000000000000 7236943807784495912601 195416507358205 7236943422376931399628 309793413313312 183805739444170 -39793413313312 -86194260591586 30072853885849 -176194257210781 -30072756438915 -176194263936626
2305843009213693952 2301339409586323456 -2081846906 -5206749838 104173538226 -6254237184 -1 -6254237206864 -2081846906000 4181811177307172498347 2832608038508070608960 1349203123216342355838 95887449433994 86537064301737 70491532859335 70491533248846 -5068052500157 34581804461942 -6253051054093 69373353001469
6378137000 6356752314 81996893802 -81996893801 179986586880 88729674409 1 -81996893801000 88729680637893 20003914851417 882579248075 19121335603179 9162988276562 170837011724585 80924754719412 80924754785171 38070616002151 169925656719612 -22153231988515 171433693577435
6371000000 6370999999 89999999996 -89999937888 -179999926501 89999999997 1 -89999937888000 90000000000000 20015079888488 294 20015079887910 311409622109271 180002767377296 -41409622109271 -89997159123704 30000020713301 -179997159121972 -29999958596111 -179997159125436
6378137000 6356752314 -89999478895 89999478895 179999999995 89999999513 1 -89999478895000 89999999526503 20003931458241 20003873253975 58204266 53545923921 179946454076079 90053545918776 90053545918919 -30124641758514 53545639623 30125691859991 53546203085
60268000000 54364000000 2820383983 -2820383983 172042924702 12601651852 1 -2820383983000 64921689924756 180770616912766 73270316145432 97900659516820 78882727315221 101117272684779 69882097237235 79192027109968 12242911322097 57270985203286 9706090100926 115487947656926
