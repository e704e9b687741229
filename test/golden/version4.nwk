(((s0:195555007,(s3:66988082,s8:66988082):128566925):92727607,(s2:125826950,s6:125826950):162455664):112741430,((s1:120199008,s4:120199008):107921188,(s5:105385677,s7:105385677):122734519):172903848);
(((s0:195540096,(s3:66992331,s8:66992331):128547765):92752202,(s2:125811159,s6:125811159):162481139):112732372,(((s1:120230617,s4:120230617):-14867814,s5:105362803):122770287,s7:228133090):172891580);
((((s0:66984179,s8:66984179):128559337,s3:195543516):92754892,(s2:125839856,s6:125839856):162458552):112730831,(((s1:120203653,s4:120203653):-14827438,s5:105376215):122768056,s7:228144271):172884968);
((((s0:66993599,s8:66993599):128541294,s3:195534893):92752320,(s2:125839167,s6:125839167):162448046):112729793,((s1:120223429,s4:120223429):107926408,(s5:105405909,s7:105405909):122743928):172867169);
((((s0:67003453,s3:67003453):128562930,s8:195566383):92741481,(s2:125871827,s6:125871827):162436037):112681570,((s1:120216145,s4:120216145):107936609,(s5:105412026,s7:105412026):122740728):172836680);
((((s0:67026274,s3:67026274):128553553,s8:195579827):92711903,(s2:125904468,s6:125904468):162387262):112711874,(((s1:120197057,s4:120197057):-14752311,s7:105444746):122716560,s5:228161306):172842298);
(((s0:195547356,(s3:67039449,s8:67039449):128507907):92718167,(s2:125904162,s6:125904162):162361361):112762043,(((s1:120192503,s4:120192503):-14753264,s7:105439239):122724628,s5:228163867):172863699);
(((s0:195555324,(s3:67025437,s8:67025437):128529887):92700496,(s2:125876544,s6:125876544):162379276):112774460,(((s1:120205251,s4:120205251):-14771450,s5:105433801):122716773,s7:228150574):172879706);
((((s0:67011648,s3:67011648):128563146,s8:195574794):92695523,(s2:125896362,s6:125896362):162373955):112776981,(((s1:120214911,s4:120214911):-14802731,s5:105412180):122740238,s7:228152418):172894880);
((((s0:66996675,s3:66996675):128601332,s8:195598007):92674439,(s2:125915327,s6:125915327):162357119):112756693,((s1:120188191,s4:120188191):107996340,(s5:105428316,s7:105428316):122756215):172844608);
((((s0:66996675,s3:66996675):128601332,s8:195598007):92674439,(s2:125915327,s6:125915327):162357119):112756693,((s1:120188191,s4:120188191):107996340,(s5:105428316,s7:105428316):122756215):172844608);
((((s0:66985697,s3:66985697):128624451,s8:195610148):92658807,(s2:125931105,s6:125931105):162337850):112747881,(((s1:120185670,s4:120185670):-14774273,s5:105411397):122763877,s7:228175274):172841562);
((((s0:66989496,s3:66989496):128648590,s8:195638086):92621569,(s2:125950575,s6:125950575):162309080):112782867,(((s1:120201682,s4:120201682):-14786487,s7:105415195):122758739,s5:228173934):172868588);
((((s0:67013802,s8:67013802):128647494,s3:195661296):92569601,(s2:125946686,s6:125946686):162284211):112823386,(((s1:120212609,s4:120212609):-14796409,s7:105416200):122761566,s5:228177766):172876517);
((((s0:66992224,s8:66992224):128655407,s3:195647631):92585666,(s2:125938863,s6:125938863):162294434):112800408,(((s1:120205853,s4:120205853):-14821792,s5:105384061):122762070,s7:228146131):172887574);
(((s0:195618456,(s3:67017686,s8:67017686):128600770):92644493,(s2:125946259,s6:125946259):162316690):112769470,(((s1:120233249,s4:120233249):-14846546,s5:105386703):122791156,s7:228177859):172854560);
(((s0:195633584,(s3:67006922,s8:67006922):128626662):92644378,(s2:125919732,s6:125919732):162358230):112740088,((s1:120200981,s4:120200981):107986224,(s5:105363873,s7:105363873):122823332):172830845);
(((s0:195654285,(s3:67005438,s8:67005438):128648847):92608302,(s2:125934827,s6:125934827):162327760):112731079,(((s1:120194137,s4:120194137):-14817853,s7:105376284):122837918,s5:228214202):172779464);
((((s0:66973093,s3:66973093):128681459,s8:195654552):92586659,(s2:125941165,s6:125941165):162300046):112761912,(((s1:120176867,s4:120176867):-14819286,s7:105357581):122835719,s5:228193300):172809823);
(((s0:195664978,(s3:66996076,s8:66996076):128668902):92551447,(s2:125949034,s6:125949034):162267391):112762579,(((s1:120166858,s4:120166858):-14802699,s7:105364159):122800893,s5:228165052):172813952);
(((s0:195681665,(s3:66995319,s8:66995319):128686346):92543107,(s2:125924518,s6:125924518):162300254):112722409,((s1:120177853,s4:120177853):107982886,(s5:105385749,s7:105385749):122774990):172786442);
(((s0:195681665,(s3:66995319,s8:66995319):128686346):92543107,(s2:125924518,s6:125924518):162300254):112722409,((s1:120177853,s4:120177853):107982886,(s5:105385749,s7:105385749):122774990):172786442);
(((s0:195702569,(s3:67008698,s8:67008698):128693871):92516095,(s2:125954995,s6:125954995):162263669):112753110,(((s1:120145779,s4:120145779):-14766321,s7:105379458):122755467,s5:228134925):172836849);
(((s0:195713619,(s3:67019289,s8:67019289):128694330):92480235,(s2:125932268,s6:125932268):162261586):112751588,(((s1:120169190,s4:120169190):-14816821,s5:105352369):122753755,s7:228106124):172839318);
((((s0:67014312,s8:67014312):128729858,s3:195744170):92457666,(s2:125913684,s6:125913684):162288152):112734563,(((s1:120163490,s4:120163490):-14828385,s5:105335105):122739065,s7:228074170):172862229);
((((s0:67001206,s8:67001206):128768373,s3:195769579):92401880,(s2:125925696,s6:125925696):162245763):112764577,(((s1:120191192,s4:120191192):-14841936,s7:105349256):122734631,s5:228083887):172852149);
((((s0:67010628,s8:67010628):128754674,s3:195765302):92393278,(s2:125920178,s6:125920178):162238402):112773465,((s1:120193666,s4:120193666):107921080,(s5:105352637,s7:105352637):122762109):172817299);
((((s0:67042702,s8:67042702):128734126,s3:195776828):92413971,(s2:125934593,s6:125934593):162256206):112730682,(((s1:120217345,s4:120217345):-14884152,s5:105333193):122780185,s7:228113378):172808103);
((((s0:67052361,s8:67052361):128721416,s3:195773777):92417656,(s2:125929851,s6:125929851):162261582):112762159,(((s1:120214150,s4:120214150):-14872189,s7:105341961):122748839,s5:228090800):172862792);
((((s0:67028923,s3:67028923):128734376,s8:195763299):92398708,(s2:125922721,s6:125922721):162239286):112770045,(((s1:120209334,s4:120209334):-14899306,s7:105310028):122779706,s5:228089734):172842318);
(((s0:195788258,(s3:67004110,s8:67004110):128784148):92398075,(s2:125895324,s6:125895324):162291009):112752348,(((s1:120216028,s4:120216028):-14931849,s7:105284179):122836347,s5:228120526):172818155);
((((s0:67011395,s3:67011395):128770640,s8:195782035):92420448,(s2:125877917,s6:125877917):162324566):112737965,(((s1:120222836,s4:120222836):-14914239,s7:105308597):122837382,s5:228145979):172794469);
((((s0:67011395,s3:67011395):128770640,s8:195782035):92420448,(s2:125877917,s6:125877917):162324566):112737965,(((s1:120222836,s4:120222836):-14914239,s7:105308597):122837382,s5:228145979):172794469);
((((s0:66994913,s3:66994913):128569646,s8:195564559):92700638,(s2:125831154,s6:125831154):162434043):112738317,((s1:120148339,s4:120148339):107955413,(s5:105417656,s7:105417656):122686096):172899762);
((((s0:67026522,s3:67026522):128538037,s8:195564559):92700638,(s2:125855797,s6:125855797):162409400):112742566,((s1:120148339,s4:120148339):107955413,(s5:105417656,s7:105417657):122686096):172904011);
((((s0:67026522,s3:67026522):128538037,s8:195564559):92673674,(s2:125855797,s6:125855797):162382436):112782942,((s1:120148339,s4:120148339):107958046,(s5:105402745,s7:105402745):122703640):172914790);
((((s0:67027324,s3:67027324):128537235,s8:195564559):92673674,(s2:125855797,s6:125855797):162382436):112789052,((s1:120148339,s4:120148339):107958046,(s5:105402745,s7:105402745):122703640):172920900);
((((s0:67032890,s3:67032890):128531669,s8:195564559):92673674,(s2:125855797,s6:125855797):162382436):112772143,((s1:120178033,s4:120178033):107948128,(s5:105407314,s7:105407314):122718847):172884215);
((((s0:67032890,s3:67032890):128531669,s8:195564559):92673674,(s2:125835882,s6:125835882):162402351):112772143,((s1:120199478,s4:120199478):107955127,(s5:105434442,s7:105434442):122720163):172855771);
((((s0:67065550,s3:67065550):128499009,s8:195564559):92673674,(s2:125835882,s6:125835882):162402351):112751253,((s1:120199478,s4:120199478):107955127,(s5:105434442,s7:105434442):122720163):172834881);
((((s0:67065550,s3:67065550):128521830,s8:195587380):92683494,(s2:125849326,s6:125849326):162421548):112702478,((s1:120199478,s4:120199478):107955127,(s5:105409017,s7:105409017):122745588):172818747);
((((s0:67050109,s3:67050109):128542334,s8:195592443):92678431,(s2:125849326,s6:125849326):162421548):112702478,((s1:120199478,s4:120199478):107955127,(s5:105409017,s7:105409017):122745588):172818747);
((((s0:67050112,s3:67050112):128542331,s8:195592443):92672993,(s2:125862074,s6:125862074):162403362):112694623,((s1:120182520,s4:120182520):107970724,(s5:105409017,s7:105409017):122744227):172806815);
((((s0:67022494,s3:67022494):128560246,s8:195582740):92682696,(s2:125862074,s6:125862074):162403362):112704283,((s1:120194106,s4:120194106):107959138,(s5:105409017,s7:105409017):122744227):172816475);
((((s0:67022494,s3:67022494):128553038,s8:195575532):92709722,(s2:125862074,s6:125862074):162423180):112698962,((s1:120194106,s4:120194106):107959138,(s5:105387396,s7:105387396):122765848):172830972);
((((s0:67022494,s3:67022494):128553038,s8:195575532):92709722,(s2:125847101,s6:125847101):162438153):112698962,((s1:120210242,s4:120210242):107916282,(s5:105404414,s7:105404414):122722110):172857692);
((((s0:67026413,s3:67026413):128575932,s8:195602345):92666883,(s2:125865208,s6:125865208):162404020):112733307,((s1:120212371,s4:120212371):107914153,(s5:105423379,s7:105423379):122703145):172876011);
((((s0:67022922,s3:67022922):128567120,s8:195590042):92679186,(s2:125881220,s6:125881220):162388008):112733307,((s1:120212371,s4:120212371):107914153,(s5:105423379,s7:105423379):122703145):172876011);
((((s0:67022922,s3:67022922):128567120,s8:195590042):92679186,(s2:125900690,s6:125900690):162368538):112763008,((s1:120232063,s4:120232063):107894461,(s5:105423379,s7:105423379):122703145):172905712);
((((s0:67026754,s3:67026754):128587594,s8:195614348):92650991,(s2:125923900,s6:125923900):162341439):112766897,((s1:120242990,s4:120242990):107884539,(s5:105423379,s7:105423379):122704150):172904707);
((((s0:66994615,s3:66994615):128619733,s8:195614348):92671973,(s2:125954870,s6:125954870):162331451):112735762,((s1:120242990,s4:120242990):107877783,(s5:105430952,s7:105430952):122689821):172901310);
((((s0:67025167,s3:67025167):128589181,s8:195614348):92671973,(s2:125957512,s6:125957512):162328809):112735762,((s1:120242990,s4:120242990):107877783,(s5:105427764,s7:105427764):122693009):172901310);
((((s0:67054495,s3:67054495):128559853,s8:195614348):92671973,(s2:125957512,s6:125957512):162328809):112734476,((s1:120242990,s4:120242990):107877783,(s5:105427764,s7:105427764):122693009):172900024);
((((s0:67054495,s3:67054495):128559853,s8:195614348):92671973,(s2:125968429,s6:125968429):162317892):112707949,((s1:120268712,s4:120268712):107820741,(s5:105427764,s7:105427764):122661689):172904817);
((((s0:67066906,s3:67066906):128574439,s8:195641345):92665677,(s2:125966945,s6:125966945):162340077):112687248,((s1:120254343,s4:120254343):107828266,(s5:105442777,s7:105442777):122639832):172911661);
((((s0:67061312,s3:67061312):128571480,s8:195632792):92675449,(s2:125970173,s6:125970173):162338068):112711539,((s1:120254343,s4:120254343):107827408,(s5:105442777,s7:105442777):122638974):172938029);
((((s0:67039936,s3:67039936):128602313,s8:195642249):92672570,(s2:125960164,s6:125960164):162354655):112704961,((s1:120254343,s4:120254343):107827408,(s5:105442777,s7:105442777):122638974):172938029);
((((s0:67039936,s3:67039936):128602313,s8:195642249):92647784,(s2:125960164,s6:125960164):162329869):112729747,((s1:120254343,s4:120254343):107827408,(s5:105424130,s7:105424130):122657621):172938029);
((((s0:67039936,s3:67039936):128605273,s8:195645209):92644824,(s2:125948539,s6:125948539):162341494):112729747,((s1:120254343,s4:120254343):107838403,(s5:105427821,s7:105427821):122664925):172927034);
((((s0:67027170,s3:67027170):128637017,s8:195664187):92656048,(s2:125963898,s6:125963898):162356337):112699545,((s1:120254343,s4:120254343):107838403,(s5:105413912,s7:105413912):122678834):172927034);
((((s0:67021062,s3:67021062):128643125,s8:195664187):92656048,(s2:125963898,s6:125963898):162356337):112699545,((s1:120254343,s4:120254343):107838403,(s5:105434816,s7:105434816):122657930):172927034);
((((s0:67021062,s3:67021062):128654175,s8:195675237):92620188,(s2:125941171,s6:125941171):162354254):112724355,((s1:120227568,s4:120227568):107857260,(s5:105434816,s7:105434816):122650012):172934952);
((((s0:66998021,s3:66998021):128648026,s8:195646047):92630794,(s2:125941171,s6:125941171):162335670):112742939,((s1:120249947,s4:120249947):107825527,(s5:105456206,s7:105456206):122619268):172944306);
((((s0:66978469,s3:66978469):128576477,s8:195554946):92714394,(s2:125831093,s6:125831093):162438247):112734174,((s1:120173836,s4:120173836):107929916,(s5:105417656,s7:105417656):122686096):172899762);
((((s0:66978469,s3:66978469):128576477,s8:195554946):92714394,(s2:125831093,s6:125831093):162438247):112734174,((s1:120173836,s4:120173836):107929916,(s5:105417656,s7:105417656):122686096):172899762);
((((s0:66978469,s3:66978469):128576477,s8:195554946):92714394,(s2:125831093,s6:125831093):162438247):112734174,((s1:120173836,s4:120173836):107929916,(s5:105417656,s7:105417656):122686096):172899762);
((((s0:66978469,s3:66978469):128576477,s8:195554946):92714394,(s2:125831093,s6:125831093):162438247):112734174,((s1:120173836,s4:120173836):107929916,(s5:105417656,s7:105417656):122686096):172899762);
((((s0:66978469,s3:66978469):128576477,s8:195554946):92714394,(s2:125831093,s6:125831093):162438247):112734174,((s1:120173836,s4:120173836):107929916,(s5:105417656,s7:105417656):122686096):172899762);
((((s0:66978469,s3:66978469):128576477,s8:195554946):92714394,(s2:125831093,s6:125831093):162438247):112734174,((s1:120173836,s4:120173836):107929916,(s5:105417656,s7:105417656):122686096):172899762);
((((s0:66978469,s3:66978469):128576477,s8:195554946):92714394,(s2:125831093,s6:125831093):162438247):112734174,((s1:120173836,s4:120173836):107929916,(s5:105417656,s7:105417656):122686096):172899762);
((((s0:66978469,s3:66978469):128576477,s8:195554946):92714394,(s2:125831093,s6:125831093):162438247):112734174,((s1:120173836,s4:120173836):107929916,(s5:105417656,s7:105417656):122686096):172899762);
((((s0:66978469,s3:66978469):128576477,s8:195554946):92714394,(s2:125831093,s6:125831093):162438247):112734174,((s1:120173836,s4:120173836):107929916,(s5:105417656,s7:105417656):122686096):172899762);
((((s0:66978469,s3:66978469):128576477,s8:195554946):92714394,(s2:125831093,s6:125831093):162438247):112734174,((s1:120173836,s4:120173836):107929916,(s5:105417656,s7:105417656):122686096):172899762);
((((s0:66978469,s3:66978469):128576477,s8:195554946):92714394,(s2:125831093,s6:125831093):162438247):112734174,((s1:120173836,s4:120173836):107929916,(s5:105417656,s7:105417656):122686096):172899762);
((((s0:66978469,s3:66978469):128576477,s8:195554946):92714394,(s2:125831093,s6:125831093):162438247):112734174,((s1:120173836,s4:120173836):107929916,(s5:105417656,s7:105417656):122686096):172899762);
((((s0:66978469,s3:66978469):128576477,s8:195554946):92714394,(s2:125831093,s6:125831093):162438247):112734174,((s1:120173836,s4:120173836):107929916,(s5:105417656,s7:105417656):122686096):172899762);
((((s0:66978469,s3:66978469):128576477,s8:195554946):92714394,(s2:125831093,s6:125831093):162438247):112734174,((s1:120173836,s4:120173836):107929916,(s5:105417656,s7:105417656):122686096):172899762);
((((s0:66978469,s3:66978469):128576477,s8:195554946):92714394,(s2:125831093,s6:125831093):162438247):112734174,((s1:120173836,s4:120173836):107929916,(s5:105417656,s7:105417656):122686096):172899762);
((((s0:66978469,s3:66978469):128576477,s8:195554946):92714394,(s2:125831093,s6:125831093):162438247):112734174,((s1:120173836,s4:120173836):107929916,(s5:105417656,s7:105417656):122686096):172899762);
((((s0:66978469,s3:66978469):128576477,s8:195554946):92714394,(s2:125831093,s6:125831093):162438247):112734174,((s1:120173836,s4:120173836):107929916,(s5:105417656,s7:105417656):122686096):172899762);
((((s0:66978469,s3:66978469):128576477,s8:195554946):92714394,(s2:125831093,s6:125831093):162438247):112734174,((s1:120173836,s4:120173836):107929916,(s5:105417656,s7:105417656):122686096):172899762);
((((s0:66978469,s3:66978469):128576477,s8:195554946):92714394,(s2:125831093,s6:125831093):162438247):112734174,((s1:120173836,s4:120173836):107929916,(s5:105417656,s7:105417656):122686096):172899762);
((((s0:66978469,s3:66978469):128576477,s8:195554946):92714394,(s2:125831093,s6:125831093):162438247):112734174,((s1:120173836,s4:120173836):107929916,(s5:105417656,s7:105417656):122686096):172899762);
((((s0:66994914,s3:66994914):128569646,s8:195564560):92700637,(s2:125831155,s6:125831155):162434042):112738318,((s1:120148340,s4:120148340):107955412,(s5:105417656,s7:105417656):122686096):172899763);
((((s0:67026524,s3:67026524):128538036,s8:195564560):92700637,(s2:125855798,s6:125855798):162409399):112742567,((s1:120148340,s4:120148340):107955412,(s5:105417656,s7:105417656):122686096):172904012);
((((s0:67026524,s3:67026524):128538663,s8:195565187):92713423,(s2:125828835,s6:125828835):162449775):112729154,((s1:120148340,s4:120148340):107958046,(s5:105402746,s7:105402746):122703639):172901378);
((((s0:67036912,s3:67036912):128528275,s8:195565187):92717992,(s2:125834945,s6:125834945):162448235):112754278,((s1:120148340,s4:120148340):107958848,(s5:105402746,s7:105402746):122704442):172930270);
((((s0:67036912,s3:67036912):128528275,s8:195565187):92745121,(s2:125818037,s6:125818037):162492271):112748595,((s1:120153906,s4:120153906):107953282,(s5:105422522,s7:105422522):122684666):172951715);
((((s0:67067137,s3:67067137):128498050,s8:195565187):92777782,(s2:125849528,s6:125849528):162493441):112715935,((s1:120185818,s4:120185818):107901456,(s5:105450967,s7:105450967):122636307):172971629);
((((s0:67041712,s3:67041712):128523475,s8:195565187):92777782,(s2:125849528,s6:125849528):162493441):112738756,((s1:120185818,s4:120185818):107880566,(s5:105450967,s7:105450967):122615417):173015341);
((((s0:67041712,s3:67041712):128523475,s8:195565187):92762341,(s2:125849528,s6:125849528):162478000):112759261,((s1:120218460,s4:120218460):107831791,(s5:105464411,s7:105464411):122585839):173036538);
((((s0:67024754,s3:67024754):128539073,s8:195563827):92763701,(s2:125849532,s6:125849532):162477996):112772009,((s1:120218460,s4:120218460):107831791,(s5:105495908,s7:105495908):122554343):173049286);
((((s0:67036340,s3:67036340):128527487,s8:195563827):92753998,(s2:125821914,s6:125821914):162495911):112781712,((s1:120205167,s4:120205167):107845084,(s5:105490470,s7:105490470):122559781):173049286);
((((s0:67036340,s3:67036340):128534475,s8:195570815):92747010,(s2:125814707,s6:125814707):162503119):112801530,((s1:120205167,s4:120205167):107823463,(s5:105476605,s7:105476605):122552024):173090725);
((((s0:67009621,s3:67009621):128593308,s8:195602928):92714897,(s2:125799734,s6:125799734):162518091):112801530,((s1:120222186,s4:120222186):107822581,(s5:105491103,s7:105491103):122553664):173074588);
((((s0:67007100,s3:67007100):128595828,s8:195602928):92698872,(s2:125817842,s6:125817842):162483959):112835875,((s1:120224315,s4:120224315):107802293,(s5:105510068,s7:105510068):122516540):173111067);
((((s0:66994798,s3:66994798):128624143,s8:195618941):92711336,(s2:125817842,s6:125817842):162512435):112827090,((s1:120240093,s4:120240093):107783024,(s5:105510068,s7:105510068):122513049):173134249);
((((s0:66994798,s3:66994798):128653844,s8:195648642):92692562,(s2:125817842,s6:125817842):162523362):112817168,((s1:120240093,s4:120240093):107802495,(s5:105513578,s7:105513578):122529010):173115784);
((((s0:66990909,s3:66990909):128628975,s8:195619885):92721319,(s2:125817842,s6:125817842):162523362):112810413,((s1:120264400,s4:120264400):107801400,(s5:105517410,s7:105517410):122548389):173085818);
((((s0:67011892,s3:67011892):128597841,s8:195609733):92732332,(s2:125814654,s6:125814654):162527410):112840105,((s1:120264400,s4:120264400):107832370,(s5:105485272,s7:105485272):122611497):173085400);
((((s0:67011892,s3:67011892):128597841,s8:195609733):92703158,(s2:125814654,s6:125814654):162498236):112869279,((s1:120267042,s4:120267042):107829727,(s5:105485272,s7:105485272):122611497):173085400);
((((s0:67010606,s3:67010606):128576297,s8:195586903):92694668,(s2:125814654,s6:125814654):162466916):112900599,((s1:120267042,s4:120267042):107829727,(s5:105485272,s7:105485272):122611497):173085400);
((((s0:66984080,s3:66984080):128617837,s8:195601916):92672811,(s2:125800286,s6:125800286):162474441):112919854,((s1:120267042,s4:120267042):107829727,(s5:105474509,s7:105474509):122622261):173097811);
