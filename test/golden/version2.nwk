(Avahi_2:3452,(((Avahi_4:4981,Microcebus_1:8475):2660,Eulemur_0:4653):6319,(Indri_3:3682,Lemur_5:468):6248):4858);
(Avahi_2:3357,(((Avahi_4:4634,Eulemur_0:4886):6297,Microcebus_1:8932):7507,(Indri_3:4988,Lemur_5:488):6431):6332);
((Avahi_2:3503,(Indri_3:5041,Lemur_5:478):5756):10513,((Avahi_4:4488,Microcebus_1:8462):2045,Eulemur_0:4779):7692);
((Avahi_2:3094,(Indri_3:4894,Lemur_5:431):5388):8309,((Avahi_4:3635,Eulemur_0:4366):5223,Microcebus_1:9007):7567);
(Avahi_2:2469,(((Avahi_4:4889,Microcebus_1:9376):2288,Eulemur_0:5001):6529,(Indri_3:4546,Lemur_5:425):6484):7223);
((Avahi_2:3025,(Avahi_4:4085,(Eulemur_0:4305,Microcebus_1:8918):9246):6267):5209,(Indri_3:4806,Lemur_5:447):6017);
((Avahi_2:3125,(Indri_3:4580,Lemur_5:484):5932):8323,((Avahi_4:3130,Microcebus_1:8058):2257,Eulemur_0:5006):6840);
(Avahi_2:3333,(((Avahi_4:4668,Eulemur_0:4559):6284,Microcebus_1:9105):6850,(Indri_3:6020,Lemur_5:429):5741):7296);
(Avahi_2:2614,(((Avahi_4:3799,Microcebus_1:8076):2723,Eulemur_0:5108):6695,(Indri_3:5480,Lemur_5:469):5295):5481);
((Avahi_2:3121,(Indri_3:4438,Lemur_5:439):4936):8845,((Avahi_4:4605,Microcebus_1:8534):2224,Eulemur_0:4402):5504);
((Avahi_2:3098,(Indri_3:5554,Lemur_5:536):7058):9214,((Avahi_4:4030,Microcebus_1:8445):2305,Eulemur_0:4287):5741);
((Avahi_2:2978,((Avahi_4:5359,Microcebus_1:9941):2612,Eulemur_0:4135):6043):3870,(Indri_3:3678,Lemur_5:536):5309);
((((Ava:10109104,Mic:10109104):18087755,(Lep:18796736,Pro:18796736):9400123):12756437,(Che:5111607,Hap:5111607):35841689):20633298,Eul:61586594);
(((((Ava:10101075,Mic:10101075):7090259,Pro:17191334):9996459,Lep:27187793):9611479,(Che:4818333,Hap:4818333):31980939):28957162,Eul:65756434);
((((Ava:11358586,Mic:11358586):14673022,(Lep:16172936,Pro:16172936):9858672):14007100,(Che:4909424,Hap:4909424):35129284):15391303,Eul:55430011);
((((Ava:10963215,Mic:10963215):17479373,(Lep:16987144,Pro:16987144):11455444):9242995,(Che:4905855,Hap:4905855):32779728):19734032,Eul:57419615);
((((Ava:9634297,Mic:9634297):18735085,(Lep:16517077,Pro:16517077):11852305):14708523,(Che:5001962,Hap:5001962):38075943):21596122,Eul:64674027);
(((((Ava:10303765,Mic:10303765):8133440,Lep:18437205):5964175,Pro:24401380):13820474,(Che:5432515,Hap:5432515):32789339):15490771,Eul:53712625);
(((((Ava:10948982,Mic:10948982):6070085,Pro:17019067):9533340,Lep:26552407):11772319,(Che:5279178,Hap:5279178):33045548):19658277,Eul:57983003);
((((Ava:10780766,Mic:10780766):13471061,(Lep:18329663,Pro:18329663):5922164):18903078,(Che:5203813,Hap:5203813):37951092):14869879,Eul:58024784);
(((((Ava:11145615,Mic:11145615):5065545,Lep:16211160):8633373,Pro:24844533):13544138,(Che:4600028,Hap:4600028):33788643):27314306,Eul:65702977);
(((((Ava:10187688,Mic:10187688):6659035,Lep:16846723):9706612,Pro:26553335):11310174,(Che:4938369,Hap:4938369):32925140):21573538,Eul:59437047);
(((((Ava:9483806,Mic:9483806):8084165,Pro:17567971):10237586,Lep:27805557):13114890,(Che:5375341,Hap:5375341):35545106):15441104,Eul:56361551);
((((Ava:9645056,Mic:9645056):16028974,(Lep:16629205,Pro:16629205):9044825):9389056,(Che:5535193,Hap:5535193):29527893):24653363,Eul:59716449);
(((((Ava:9447349,Mic:9447349):7329398,Lep:16776747):8030709,Pro:24807456):18138890,(Che:5221966,Hap:5221966):37724380):14468258,Eul:57414604);
((((Ava:11259188,Mic:11259188):16142671,(Lep:16274871,Pro:16274871):11126988):9541325,(Che:4934092,Hap:4934092):32009092):22735712,Eul:59678896);
(((((Ava:10307817,Mic:10307817):7821369,Pro:18129186):7992141,Lep:26121327):10604648,(Che:4704599,Hap:4704599):32021376):23309833,Eul:60035808);
(((((Ava:10816983,Mic:10816983):4106917,Lep:14923900):10360553,Pro:25284453):10811891,(Che:4321351,Hap:4321351):31774993):24074758,Eul:60171102);
((((Ava:10294758,Mic:10294758):18975761,(Lep:17571081,Pro:17571081):11699438):9404706,(Che:5037653,Hap:5037653):33637572):18259005,Eul:56934230);
((((Ava:10791823,Mic:10791823):16967073,(Lep:18167152,Pro:18167152):9591744):8837696,(Che:5101706,Hap:5101706):31494886):27270298,Eul:63866890);
((((Ava:10175472,Mic:10175472):17251156,(Lep:15748193,Pro:15748193):11678435):10070707,(Che:4597210,Hap:4597210):32900125):22702638,Eul:60199973);
((((Ava:10637273,Mic:10637273):12066544,(Lep:17181337,Pro:17181337):5522480):16269309,(Che:4841844,Hap:4841844):34131282):21843900,Eul:60817026);
(((((Ava:11412490,Mic:11412490):7920088,Pro:19332578):6738046,Lep:26070624):16826014,(Che:5124833,Hap:5124833):37771805):17184003,Eul:60080641);
((((Ava:11706291,Mic:11706291):15149746,(Lep:17046729,Pro:17046729):9809308):10020624,(Che:4855867,Hap:4855867):32020794):16772913,Eul:53649574);
(((((Ava:9866037,Mic:9866037):6182883,Pro:16048920):11750437,Lep:27799357):11621364,(Che:4700586,Hap:4700586):34720135):22586502,Eul:62007223);
((((Ava:9876788,Mic:9876788):17872022,(Lep:20020395,Pro:20020395):7728415):6536544,(Che:4789489,Hap:4789489):29495865):32311248,Eul:66596602);
((((Ava:10616777,Mic:10616777):16111009,(Lep:17166510,Pro:17166510):9561276):7594057,(Che:4342634,Hap:4342634):29979209):23620703,Eul:57942546);
(((((Ava:10935561,Mic:10935561):6428619,Pro:17364180):10761913,Lep:28126093):11131435,(Che:4535452,Hap:4535452):34722076):24327870,Eul:63585398);
(((((Ava:10672759,Mic:10672759):7434860,Lep:18107619):10979885,Pro:29087504):9194217,(Che:4791836,Hap:4791836):33489885):30840054,Eul:69121775);
((((Ava:9967408,Mic:9967408):16551775,(Lep:16577300,Pro:16577300):9941883):12879887,(Che:5383727,Hap:5383727):34015343):23701194,Eul:63100264);
(((((Ava:10442396,Mic:10442396):7638182,Lep:18080578):8851883,Pro:26932461):13420515,(Che:4865426,Hap:4865426):35487550):22925249,Eul:63278225);
(((((Ava:10335058,Mic:10335058):7415219,Pro:17750277):7049091,Lep:24799368):15045836,(Che:4854622,Hap:4854622):34990582):20471207,Eul:60316411);
((((Ava:10555179,Mic:10555179):14402097,(Lep:16808591,Pro:16808591):8148685):11888630,(Che:4980530,Hap:4980530):31865376):19222817,Eul:56068723);
((((Ava:10197223,Mic:10197223):13616406,(Lep:15896861,Pro:15896861):7916768):12715910,(Che:4881090,Hap:4881090):31648449):19097489,Eul:55627028);
((((Ava:10558707,Mic:10558707):15661295,(Lep:16375914,Pro:16375914):9844088):12527202,(Che:5248343,Hap:5248343):33498861):23270640,Eul:62017844);
(((((Ava:10678874,Mic:10678874):3839915,Lep:14518789):11306061,Pro:25824850):15603024,(Che:4879455,Hap:4879455):36548419):18127651,Eul:59555525);
((((Ava:9728810,Mic:9728810):15236082,(Lep:18286040,Pro:18286040):6678852):13506425,(Che:4794126,Hap:4794126):33677191):22881421,Eul:61352738);
(((((Ava:11299296,Mic:11299296):7733383,Lep:19032679):6627856,Pro:25660535):14559002,(Che:5446397,Hap:5446397):34773140):20375074,Eul:60594611);
(((((Ava:10339070,Mic:10339070):8864135,Pro:19203205):4762649,Lep:23965854):12715090,(Che:5477961,Hap:5477961):31202983):25818324,Eul:62499268);
(((((Ava:10537303,Mic:10537303):7811509,Pro:18348812):9464339,Lep:27813151):9032625,(Che:4374534,Hap:4374534):32471242):17195859,Eul:54041635);
(((((Ava:9833923,Mic:9833923):8596957,Lep:18430880):9590729,Pro:28021609):11230304,(Che:5238837,Hap:5238837):34013076):30419090,Eul:69671003);
((((Ava:10766418,Mic:10766418):14885607,(Lep:18258657,Pro:18258657):7393368):16585237,(Che:5186027,Hap:5186027):37051235):17136539,Eul:59373801);
(((((Ava:10395807,Mic:10395807):5596451,Lep:15992258):12607809,Pro:28600067):11519916,(Che:4666164,Hap:4666164):35453819):19963734,Eul:60083717);
(((((Ava:10074369,Mic:10074369):7505869,Pro:17580238):6204600,Lep:23784838):11369066,(Che:4860830,Hap:4860830):30293074):28273851,Eul:63427755);
((((Ava:11320793,Mic:11320793):14539850,(Lep:18111670,Pro:18111670):7748973):16774496,(Che:4880650,Hap:4880650):37754489):15356175,Eul:57991314);
(((((Ava:9645040,Mic:9645040):8706375,Lep:18351415):6950394,Pro:25301809):8605810,(Che:4568761,Hap:4568761):29338858):28216603,Eul:62124222);
(((((Ava:10616817,Mic:10616817):6707796,Lep:17324613):11419476,Pro:28744089):14995430,(Che:5416079,Hap:5416079):38323440):18584565,Eul:62324084);
(((((Ava:10543013,Mic:10543013):8732222,Pro:19275235):3855085,Lep:23130320):14107887,(Che:4491247,Hap:4491247):32746960):25034587,Eul:62272794);
(((((Ava:11128870,Mic:11128870):6480439,Pro:17609309):8756856,Lep:26366165):6589291,(Che:4912151,Hap:4912151):28043305):25337614,Eul:58293070);
((((Ava:10947141,Mic:10947141):16412601,(Lep:18641792,Pro:18641792):8717950):10694687,(Che:5195708,Hap:5195708):32858721):14087067,Eul:52141496);
((((Ava:9986360,Mic:9986360):14511980,(Lep:15848631,Pro:15848631):8649709):15262699,(Che:4983729,Hap:4983729):34777310):19040321,Eul:58801360);
(((((Ava:10825966,Mic:10825966):5169775,Pro:15995741):9504102,Lep:25499843):11219383,(Che:4572449,Hap:4572449):32146777):30902520,Eul:67621746);
(((((Ava:10456984,Mic:10456984):8057318,Pro:18514302):6446649,Lep:24960951):10326986,(Che:5195338,Hap:5195338):30092599):26750540,Eul:62038477);
((((Ava:10144082,Mic:10144082):14181706,(Lep:18382116,Pro:18382116):5943672):18688313,(Che:4440123,Hap:4440123):38573978):12791892,Eul:55805993);
((((Ava:10129853,Mic:10129853):16978708,(Lep:17417691,Pro:17417691):9690870):10963430,(Che:4896795,Hap:4896795):33175196):24700265,Eul:62772256);
((((Ava:10946069,Mic:10946069):14727547,(Lep:18635948,Pro:18635948):7037668):9788327,(Che:5240335,Hap:5240335):30221608):21855128,Eul:57317071);
((((Ava:10072231,Mic:10072231):15708746,(Lep:18882561,Pro:18882561):6898416):11096250,(Che:4479846,Hap:4479846):32397381):27752387,Eul:64629614);
((((Ava:10866794,Mic:10866794):16696389,(Lep:16277792,Pro:16277792):11285391):11602203,(Che:4878474,Hap:4878474):34286912):22077520,Eul:61242906);
((((Ava:10949614,Mic:10949614):16148753,(Lep:17024798,Pro:17024798):10073569):9635967,(Che:5047572,Hap:5047572):31686762):27411998,Eul:64146332);
(((((Ava:11162291,Mic:11162291):4940413,Lep:16102704):9889419,Pro:25992123):10313247,(Che:5161507,Hap:5161507):31143863):19121438,Eul:55426808);
(((((Ava:11497076,Mic:11497076):5419204,Lep:16916280):9649409,Pro:26565689):11530382,(Che:4611549,Hap:4611549):33484522):25595212,Eul:63691283);
((((Ava:11010640,Mic:11010640):14029700,(Lep:17365608,Pro:17365608):7674732):14532004,(Che:5164861,Hap:5164861):34407483):16638855,Eul:56211199);
(((((Ava:10329090,Mic:10329090):6521071,Lep:16850161):10960224,Pro:27810385):9419035,(Che:4775876,Hap:4775876):32453544):22693597,Eul:59923017);
((((Ava:10982291,Mic:10982291):15952648,(Lep:16876520,Pro:16876520):10058419):10663993,(Che:5378068,Hap:5378068):32220864):24098845,Eul:61697777);
((((Ava:11109305,Mic:11109305):14039234,(Lep:17476591,Pro:17476591):7671948):11903503,(Che:4389030,Hap:4389030):32663012):19408942,Eul:56460984);
((((Ava:10140349,Mic:10140349):11810777,(Lep:16955260,Pro:16955260):4995866):18704841,(Che:5331270,Hap:5331270):35324697):19786385,Eul:60442352);
((((Ava:11552465,Mic:11552465):14043717,(Lep:19965282,Pro:19965282):5630900):14053874,(Che:5371012,Hap:5371012):34279044):19786214,Eul:59436270);
(((((Ava:9208708,Mic:9208708):7352926,Pro:16561634):9566495,Lep:26128129):10712369,(Che:5372166,Hap:5372166):31468332):21332159,Eul:58172657);
((((Ava:10322517,Mic:10322517):16335019,(Lep:16870499,Pro:16870499):9787037):11617085,(Che:4559585,Hap:4559585):33715036):20874910,Eul:59149531);
(((((Ava:12190259,Mic:12190259):4887925,Pro:17078184):7705461,Lep:24783645):17633685,(Che:5159379,Hap:5159379):37257951):17631790,Eul:60049120);
((((Ava:10863229,Mic:10863229):15500157,(Lep:17445793,Pro:17445793):8917593):14924030,(Che:5010888,Hap:5010888):36276528):22230258,Eul:63517674);
(((((Ava:11252898,Mic:11252898):5089209,Lep:16342107):8698226,Pro:25040333):17005445,(Che:5015693,Hap:5015693):37030085):17126743,Eul:59172521);
((((Ava:754,Che:3326):3315,Eul:5865):3688,(Mic:4036,Pro:1890):4632):1337,Lep:2276);
((((Ava:751,Che:2961):3360,Eul:5582):3615,(Mic:3320,Pro:1832):3648):1427,Lep:2238);
((((Ava:709,Che:2840):2990,Eul:5083):3377,(Mic:3488,Pro:2027):4987):1366,Lep:2092);
((((Ava:773,Che:3533):2771,Eul:4913):3317,(Mic:3529,Pro:2082):4336):1573,Lep:2474);
((((Ava:764,Che:3149):3081,Eul:5278):3941,(Mic:3912,Pro:1617):4215):1448,Lep:1961);
((((Ava:655,Che:3323):2578,Eul:5872):3406,(Mic:3702,Pro:1857):4433):1584,Lep:2608);
((((Ava:602,Che:3024):2861,Eul:5953):3603,(Mic:3254,Pro:2467):4129):1473,Lep:2070);
((((Ava:685,Che:3259):2779,Eul:5543):3264,(Mic:4269,Pro:2212):5226):1531,Lep:1652);
((((Ava:574,Che:3193):2498,Eul:5951):3321,(Mic:3407,Pro:2056):4444):1338,Lep:2471);
((((Ava:612,Che:3173):3191,Eul:6733):3207,(Mic:3285,Pro:2170):4148):1596,Lep:2173);
((((Ava:654,Che:2681):3417,Eul:5776):3687,(Mic:3300,Pro:1905):5482):1122,Lep:2195);
((((Ava:618,Che:3058):3190,Eul:5859):4008,(Mic:3142,Pro:2071):4956):1273,Lep:2136);
((((Ava:645,Che:2876):3179,Eul:5626):3163,(Mic:3503,Pro:2362):4346):1387,Lep:2388);
((((Ava:755,Che:2928):2800,Eul:5529):2956,(Mic:3133,Pro:2173):4196):1643,Lep:2245);
((((Ava:645,Che:3284):3361,Eul:5579):3219,(Mic:3174,Pro:2221):4911):1257,Lep:2834);
((((Ava:680,Che:3454):2672,Eul:5672):3595,(Mic:3679,Pro:1670):3868):1551,Lep:2057);
((((Ava:722,Che:3195):2863,Eul:6220):4194,(Mic:3110,Pro:2079):4213):1512,Lep:2379);
((((Ava:627,Che:3075):2761,Eul:6013):3674,(Mic:3461,Pro:1645):4567):1660,Lep:1784);
((((Ava:625,Che:3131):2887,Eul:6004):3864,(Mic:4110,Pro:1848):5115):1564,Lep:2174);
((((Ava:685,Che:3212):3075,Eul:5372):3749,(Mic:3219,Pro:2335):3864):1405,Lep:2273);
((((Ava:6690,Che:29737):30383,Eul:58641):35519,(Mic:35599,Pro:20402):44160):14805,Lep:22455);
((((Ava:6690,Che:29737):30383,Eul:58641):35519,(Mic:35599,Pro:20402):44160):15249,Lep:22455);
((((Ava:6690,Che:29737):30383,(Mic:35599,Pro:20402):44160):39007,Eul:58641):15249,Lep:22455);
((((Ava:6690,Che:29737):30383,(Mic:35599,Pro:20402):44160):38307,Eul:58641):15249,Lep:22455);
((((Ava:6690,Che:29737):30383,(Mic:35599,Pro:20402):44160):38307,Eul:58641):15249,Lep:23317);
((((Ava:6690,Che:29737):30383,(Mic:35599,Pro:20402):44160):38307,Eul:58641):15175,Lep:23317);
((((Ava:6690,Che:27516):30383,(Mic:35599,Pro:20402):44160):38307,Eul:58641):15175,Lep:23317);
((((Ava:6690,Che:27516):30383,(Mic:35599,Pro:19423):44160):38307,Eul:58641):15175,Lep:23317);
((((Ava:6690,Che:27516):30383,(Mic:35599,Pro:19423):44160):33431,Eul:58641):15175,Lep:23317);
(((((Ava:6690,Che:27516):30383,Mic:35599):43801,Pro:19423):33431,Eul:58641):15175,Lep:23317);
(((((Ava:6690,Che:27516):30383,Mic:35599):43801,Pro:19423):33431,Eul:62443):15175,Lep:23317);
(((((Ava:6690,Che:27516):30383,Mic:35599):43801,Pro:19423):33431,Eul:62443):15175,Lep:21678);
(((((Ava:6690,Che:27516):30383,Mic:35599):43801,Pro:19423):34939,Eul:62443):15175,Lep:21678);
(((((Ava:6690,Che:27516):30383,Pro:19423):41081,Mic:35599):34939,Eul:62443):15175,Lep:21678);
((((Ava:6690,Che:27516):30383,Pro:19423):41081,Mic:35599):34939,(Eul:62443,Lep:21678):14593);
((((Ava:6690,Che:27516):30383,Pro:19423):41081,Mic:41888):34939,(Eul:62443,Lep:21678):14593);
((((Ava:6690,Che:27516):30383,Pro:19423):41081,Mic:41888):34939,(Eul:66500,Lep:21678):14593);
((((Ava:6690,Che:27516):29979,Pro:19423):41081,Mic:41888):34939,(Eul:66500,Lep:21678):14593);
((((Ava:6690,Che:27516):27713,Pro:19423):41081,Mic:41888):34939,(Eul:66500,Lep:21678):14593);
(((((Ava:6690,Che:27516):27713,Pro:19423):41081,Mic:41888):34939,Eul:66500):16953,Lep:21678);
(((((Ava:6690,Che:27516):27713,Pro:19423):41081,Mic:32410):34939,Eul:66500):16953,Lep:21678);
(((((Ava:6690,Che:27516):27713,Pro:19423):41081,Eul:66500):38743,Mic:32410):16953,Lep:21678);
(((((Ava:6690,Che:27516):27713,Pro:22929):41081,Eul:66500):38743,Mic:32410):16953,Lep:21678);
(((((Ava:6690,Che:27516):27713,Pro:22929):41081,Eul:66500):38743,Lep:21678):14556,Mic:32410);
(((((Ava:6690,Che:27516):27713,Pro:22929):41081,Eul:66500):38743,Lep:23956):14556,Mic:32410);
(((((Ava:6690,Che:27516):27713,Pro:22929):41081,Lep:23956):41249,Eul:66500):14556,Mic:32410);
(((((Ava:6690,Che:27516):27713,Pro:22929):41081,Lep:23956):41249,Eul:66500):13543,Mic:32410);
(((((Ava:6690,Che:27516):27713,Pro:22929):41081,Lep:23956):41249,Eul:66500):13543,Mic:28218);
(((((Ava:6690,Pro:22929):28512,Che:27516):41081,Lep:23956):41249,Eul:66500):13543,Mic:28218);
(((((Ava:6690,Pro:20695):28512,Che:27516):41081,Lep:23956):41249,Eul:66500):13543,Mic:28218);
