(Avahi_2:3452,(((Avahi_4:4981,Microcebus_1:8475):2660,Eulemur_0:4653):6319,(Indri_3:3682,Lemur_5:468):6248):4858);
(Avahi_2:3357,(((Avahi_4:4634,Eulemur_0:4886):6297,Microcebus_1:8932):7507,(Indri_3:4988,Lemur_5:488):6431):6332);
((Avahi_2:3503,(Indri_3:5041,Lemur_5:478):5756):10513,((Avahi_4:4488,Microcebus_1:8462):2045,Eulemur_0:4779):7692);
((Avahi_2:3094,(Indri_3:4894,Lemur_5:431):5388):8309,((Avahi_4:3635,Eulemur_0:4366):5223,Microcebus_1:9007):7567);
(Avahi_2:2469,(((Avahi_4:4889,Microcebus_1:9376):2288,Eulemur_0:5001):6529,(Indri_3:4546,Lemur_5:425):6484):7223);
((Avahi_2:3025,(Avahi_4:4085,(Eulemur_0:4305,Microcebus_1:8918):9246):6267):5209,(Indri_3:4806,Lemur_5:447):6017);
((Avahi_2:3125,(Indri_3:4580,Lemur_5:484):5932):8323,((Avahi_4:3130,Microcebus_1:8058):2257,Eulemur_0:5006):6840);
(Avahi_2:3333,(((Avahi_4:4668,Eulemur_0:4559):6284,Microcebus_1:9105):6850,(Indri_3:6020,Lemur_5:429):5741):7296);
(Avahi_2:2614,(((Avahi_4:3799,Microcebus_1:8076):2723,Eulemur_0:5108):6695,(Indri_3:5480,Lemur_5:469):5295):5481);
((Avahi_2:3121,(Indri_3:4438,Lemur_5:439):4936):8845,((Avahi_4:4605,Microcebus_1:8534):2224,Eulemur_0:4402):5504);
((Avahi_2:3098,(Indri_3:5554,Lemur_5:536):7058):9214,((Avahi_4:4030,Microcebus_1:8445):2305,Eulemur_0:4287):5741);
((Avahi_2:2978,((Avahi_4:5359,Microcebus_1:9941):2612,Eulemur_0:4135):6043):3870,(Indri_3:3678,Lemur_5:536):5309);
((Avahi_2:3068,(Avahi_4:4839,(Eulemur_0:4313,Microcebus_1:9827):8666):6230):4224,(Indri_3:4238,Lemur_5:505):6212);
(Avahi_2:2942,(((Avahi_4:3581,Microcebus_1:9480):2314,Eulemur_0:4688):7502,(Indri_3:5039,Lemur_5:512):6390):6327);
(Avahi_2:3081,(((Avahi_4:4278,Microcebus_1:10639):2586,Eulemur_0:5132):5782,(Indri_3:4930,Lemur_5:481):5396):6918);
((Avahi_2:2936,(Indri_3:4604,Lemur_5:502):5714):8377,((Avahi_4:4709,Eulemur_0:4528):4615,Microcebus_1:11226):6046);
((Avahi_2:2699,(Indri_3:5027,Lemur_5:512):5576):8560,((Avahi_4:3891,Eulemur_0:5313):6528,Microcebus_1:9719):6101);
((Avahi_2:2756,(Avahi_4:4775,(Eulemur_0:4306,Microcebus_1:10742):9527):6971):4573,(Indri_3:5648,Lemur_5:406):5895);
(Avahi_2:3161,(((Avahi_4:3570,Eulemur_0:5087):5862,Microcebus_1:10833):6211,(Indri_3:4442,Lemur_5:457):5477):7351);
((Avahi_2:3160,((Avahi_4:3798,Microcebus_1:8938):2590,Eulemur_0:4659):7893):3882,(Indri_3:5243,Lemur_5:448):6613);
(Avahi_2:3400,(((Avahi_4:3824,Microcebus_1:11807):1977,Eulemur_0:5276):7139,(Indri_3:5386,Lemur_5:500):5905):7494);
(Avahi_2:3413,(((Avahi_4:4128,Eulemur_0:4883):5583,Microcebus_1:8630):6988,(Indri_3:5747,Lemur_5:485):5442):5583);
(Avahi_2:2861,(((Avahi_4:4252,Eulemur_0:4144):5662,Microcebus_1:9650):7302,(Indri_3:5153,Lemur_5:428):5808):6138);
((Avahi_2:3325,(Indri_3:5436,Lemur_5:547):5328):10018,((Avahi_4:3908,Eulemur_0:3922):5690,Microcebus_1:9985):6651);
((Avahi_2:3107,((Avahi_4:4141,Eulemur_0:5087):5866,Microcebus_1:8611):5491):4172,(Indri_3:3942,Lemur_5:494):5418);
(Avahi_2:3529,(((Avahi_4:4572,Microcebus_1:7949):2755,Eulemur_0:5183):6255,(Indri_3:5461,Lemur_5:480):6251):6945);
(Avahi_2:3049,((Avahi_4:3809,(Eulemur_0:4586,Microcebus_1:9411):9933):6580,(Indri_3:4792,Lemur_5:500):6244):5294);
((Avahi_2:3231,((Avahi_4:4595,Microcebus_1:8884):2642,Eulemur_0:4305):6839):4807,(Indri_3:5077,Lemur_5:387):5730);
((Avahi_2:3564,(Indri_3:5458,Lemur_5:476):5591):8823,((Avahi_4:3981,Microcebus_1:9973):2672,Eulemur_0:5211):7065);
((Avahi_2:3167,(Indri_3:5057,Lemur_5:500):5423):9205,(Avahi_4:3970,(Eulemur_0:4137,Microcebus_1:9822):10408):6405);
((Avahi_2:2946,(Indri_3:5971,Lemur_5:398):6456):8870,(Avahi_4:3966,(Eulemur_0:4356,Microcebus_1:9969):10242):6539);
((Avahi_2:3608,(Indri_3:5340,Lemur_5:405):6112):8793,((Avahi_4:4586,Microcebus_1:8988):2624,Eulemur_0:4605):6056);
((Avahi_2:3250,(Indri_3:5181,Lemur_5:500):5402):8171,((Avahi_4:3829,Microcebus_1:8819):2391,Eulemur_0:4739):5800);
((Avahi_2:2904,(Indri_3:4381,Lemur_5:449):5761):10967,((Avahi_4:4285,Microcebus_1:9927):2438,Eulemur_0:4510):5832);
((Avahi_2:3103,(Indri_3:5121,Lemur_5:424):5020):9067,((Avahi_4:3998,Microcebus_1:7422):1932,Eulemur_0:5245):7968);
((Avahi_2:3340,(Indri_3:5462,Lemur_5:472):4889):8807,((Avahi_4:5142,Microcebus_1:9602):2704,Eulemur_0:5097):5574);
((Avahi_2:2659,(Indri_3:5034,Lemur_5:455):5343):7960,((Avahi_4:4138,Eulemur_0:3965):5359,Microcebus_1:10822):6339);
((Avahi_2:2950,((Avahi_4:3789,Microcebus_1:6543):2318,Eulemur_0:4904):6545):4622,(Indri_3:5085,Lemur_5:465):5485);
((Avahi_2:2929,(Indri_3:4850,Lemur_5:493):5765):8324,((Avahi_4:4668,Microcebus_1:10064):2505,Eulemur_0:4691):5909);
(Avahi_2:2678,((Avahi_4:4129,(Eulemur_0:4723,Microcebus_1:8967):9526):6280,(Indri_3:5037,Lemur_5:514):5148):6663);
(Avahi_2:3097,(((Avahi_4:3877,Eulemur_0:4826):5532,Microcebus_1:9754):7025,(Indri_3:5285,Lemur_5:485):5655):6075);
(Avahi_2:3049,(((Avahi_4:4724,Microcebus_1:9550):2593,Eulemur_0:4324):6755,(Indri_3:4894,Lemur_5:518):6902):7208);
((Avahi_2:3476,(Indri_3:4903,Lemur_5:489):6529):8050,((Avahi_4:4026,Eulemur_0:5084):5291,Microcebus_1:9711):7283);
((Avahi_2:3067,((Avahi_4:4064,Microcebus_1:9697):2506,Eulemur_0:5695):6710):5144,(Indri_3:5272,Lemur_5:463):4804);
(Avahi_2:3699,((Avahi_4:4145,(Eulemur_0:4600,Microcebus_1:10219):9775):6494,(Indri_3:4512,Lemur_5:541):5743):7024);
((Avahi_2:2974,(Indri_3:5176,Lemur_5:553):5934):7357,(Avahi_4:5338,(Eulemur_0:4934,Microcebus_1:10575):8824):7597);
((Avahi_2:2945,((Avahi_4:4102,Microcebus_1:7585):1949,Eulemur_0:4508):6192):4204,(Indri_3:4999,Lemur_5:445):6429);
((Avahi_2:2765,((Avahi_4:3779,Microcebus_1:9669):2649,Eulemur_0:4950):7202):3964,(Indri_3:5365,Lemur_5:493):5243);
(Avahi_2:3456,(((Avahi_4:4514,Microcebus_1:9440):2499,Eulemur_0:5246):5596,(Indri_3:5024,Lemur_5:430):5311):7289);
((Avahi_2:3445,(Indri_3:5012,Lemur_5:504):5446):8895,((Avahi_4:4316,Eulemur_0:4147):5402,Microcebus_1:9518):6826);
(((Avahi_2:5789,Microcebus_1:438):1372,(Avahi_4:2516,(Indri_3:2595,Lemur_5:2116):2635):2422):4648,(Eulemur_0:3363,Lemur_6:7923):2759);
(((Avahi_2:5789,Microcebus_1:438):1379,(Avahi_4:2516,(Indri_3:2595,Lemur_5:2116):2635):2422):4648,(Eulemur_0:3363,Lemur_6:7923):2759);
(((Avahi_2:5789,Microcebus_1:438):1379,(Avahi_4:2516,(Indri_3:2595,Lemur_5:2116):2635):2422):4323,(Eulemur_0:3363,Lemur_6:7923):2759);
(((Avahi_2:5789,Microcebus_1:393):1379,(Avahi_4:2516,(Indri_3:2595,Lemur_5:2116):2635):2422):4323,(Eulemur_0:3363,Lemur_6:7923):2759);
(((Avahi_2:5789,Microcebus_1:393):1379,(Avahi_4:2516,(Indri_3:2595,Lemur_5:2116):2635):2422):4323,(Eulemur_0:3363,Lemur_6:9263):2759);
(((Avahi_2:5789,Microcebus_1:393):1379,(Avahi_4:2516,(Indri_3:2595,Lemur_5:2116):2635):2422):3851,(Eulemur_0:3363,Lemur_6:9263):2759);
(((Avahi_2:5789,Microcebus_1:393):1379,(Avahi_4:2516,(Indri_3:2595,Lemur_5:2116):3081):2422):3851,(Eulemur_0:3363,Lemur_6:9263):2759);
(((Avahi_2:5789,Microcebus_1:393):1379,(Avahi_4:2516,(Indri_3:2595,Lemur_5:2116):3081):2422):3851,(Eulemur_0:3363,Lemur_6:9263):3552);
(((Avahi_2:5789,Microcebus_1:393):1379,(Avahi_4:2516,(Indri_3:2595,Lemur_5:2116):3081):2043):3851,(Eulemur_0:3363,Lemur_6:9263):3552);
(((Avahi_2:5789,Microcebus_1:393):1379,(Avahi_4:2516,(Indri_3:2595,Lemur_5:2116):3081):2043):4324,(Eulemur_0:3363,Lemur_6:9263):3552);
((Avahi_2:5789,Microcebus_1:393):1379,((Avahi_4:2516,(Indri_3:2595,Lemur_5:2116):3081):2043,(Eulemur_0:3363,Lemur_6:9263):3552):817);
(((Avahi_2:5789,Microcebus_1:393):1379,(Avahi_4:2516,(Indri_3:2595,Lemur_5:2116):3081):2043):3926,(Eulemur_0:3363,Lemur_6:9263):3552);
(((Avahi_2:5789,Microcebus_1:393):1379,(Eulemur_0:3363,Lemur_6:9263):3552):478,(Avahi_4:2516,(Indri_3:2595,Lemur_5:2116):3081):2043);
(((Avahi_2:5789,Microcebus_1:436):1379,(Eulemur_0:3363,Lemur_6:9263):3552):478,(Avahi_4:2516,(Indri_3:2595,Lemur_5:2116):3081):2043);
(((Avahi_2:5789,Microcebus_1:436):1379,(Eulemur_0:3363,Lemur_6:9263):3552):478,(Avahi_4:2551,(Indri_3:2595,Lemur_5:2116):3081):2043);
(((Avahi_2:5789,Microcebus_1:436):1379,(Eulemur_0:3363,Lemur_6:9263):3552):478,(Avahi_4:2551,(Indri_3:2595,Lemur_5:2116):3000):2043);
(((Avahi_2:5789,Microcebus_1:436):1379,(Eulemur_0:3363,Lemur_6:9263):3552):478,(Avahi_4:2551,(Indri_3:2531,Lemur_5:2116):3000):2043);
(((Avahi_2:5789,Microcebus_1:436):1300,(Eulemur_0:3363,Lemur_6:9263):3552):478,(Avahi_4:2551,(Indri_3:2531,Lemur_5:2116):3000):2043);
(((Avahi_2:5789,Microcebus_1:436):1300,(Eulemur_0:3363,Lemur_6:9263):3552):478,(Avahi_4:2551,(Indri_3:2531,Lemur_5:2116):3000):1851);
(((Avahi_2:5789,Microcebus_1:436):1300,(Eulemur_0:3363,Lemur_6:9263):3552):478,(Avahi_4:2551,(Indri_3:2531,Lemur_5:2116):3115):1851);
(((Avahi_2:5789,Microcebus_1:436):1300,(Eulemur_0:3363,Lemur_6:9263):3552):478,(Avahi_4:2551,(Indri_3:2531,Lemur_5:2116):3145):1851);
(((Avahi_2:5789,Microcebus_1:436):1300,(Eulemur_0:3917,Lemur_6:9263):3552):478,(Avahi_4:2551,(Indri_3:2531,Lemur_5:2116):3145):1851);
(((Avahi_2:5789,Microcebus_1:436):1300,(Eulemur_0:3917,Lemur_6:9263):3552):478,(Avahi_4:2551,(Indri_3:2531,Lemur_5:2116):2525):1851);
(((Avahi_2:5789,Microcebus_1:436):1300,(Eulemur_0:3917,Lemur_6:9263):3552):478,(Avahi_4:2551,(Indri_3:2531,Lemur_5:2116):2525):2192);
(((Avahi_2:5789,Microcebus_1:436):1300,(Eulemur_0:3917,Lemur_6:9263):3552):478,(Avahi_4:2551,(Indri_3:2850,Lemur_5:2116):2525):2192);
(((Avahi_2:5789,Microcebus_1:436):1300,(Eulemur_0:3917,Lemur_6:9263):3552):478,(Avahi_4:2551,(Indri_3:2850,Lemur_5:2116):2525):2080);
(((Avahi_2:5789,Microcebus_1:436):1300,(Eulemur_0:3917,Lemur_6:9263):2955):478,(Avahi_4:2551,(Indri_3:2850,Lemur_5:2116):2525):2080);
(((Avahi_2:5789,Microcebus_1:436):1300,(Eulemur_0:3917,Lemur_6:9263):3762):478,(Avahi_4:2551,(Indri_3:2850,Lemur_5:2116):2525):2080);
(((Avahi_2:5789,Microcebus_1:436):1300,(Eulemur_0:3917,Lemur_6:9263):3762):478,(Avahi_4:2551,(Indri_3:2850,Lemur_5:2116):3329):2080);
(((Avahi_2:5789,Microcebus_1:436):1300,(Eulemur_0:3917,Lemur_6:9263):3762):558,(Avahi_4:2551,(Indri_3:2850,Lemur_5:2116):3329):2080);
