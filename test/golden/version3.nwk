((((((Indri_0:0.098,Indri_11:0.133):0.164,Indri_7:0.163):0.004,Indri_3:0.029):0.102,Indri_4:0.003):0.190,Indri_9:0.121):0.033,(((((Indri_1:0.132,Indri_5:0.075):0.033,Indri_6:0.055):0.028,Indri_8:0.139):0.035,Indri_2:0.134):0.068,Indri_10:0.112):0.084);
((((((Indri_0:0.098,Indri_11:0.133):0.164,Indri_7:0.163):0.004,Indri_3:0.021):0.102,Indri_4:0.003):0.190,Indri_9:0.121):0.033,(((((Indri_1:0.132,Indri_5:0.075):0.033,Indri_6:0.055):0.028,Indri_8:0.139):0.035,Indri_2:0.134):0.068,Indri_10:0.112):0.084);
((((((Indri_0:0.098,Indri_11:0.133):0.164,Indri_7:0.163):0.004,Indri_3:0.021):0.102,Indri_4:0.003):0.190,Indri_9:0.121):0.033,((((Indri_1:0.132,Indri_5:0.075):0.033,(Indri_6:0.055,Indri_8:0.139):0.028):0.035,Indri_2:0.134):0.068,Indri_10:0.112):0.084);
((((((Indri_0:0.098,Indri_11:0.133):0.164,Indri_7:0.163):0.004,Indri_3:0.021):0.096,Indri_4:0.003):0.190,Indri_9:0.121):0.033,((((Indri_1:0.132,Indri_5:0.075):0.033,(Indri_6:0.055,Indri_8:0.139):0.028):0.035,Indri_10:0.112):0.068,Indri_2:0.134):0.084);
((((((Indri_0:0.098,Indri_11:0.133):0.164,Indri_7:0.163):0.004,Indri_3:0.021):0.096,Indri_4:0.003):0.190,Indri_9:0.121):0.033,((((Indri_1:0.132,Indri_5:0.075):0.033,(Indri_6:0.055,Indri_8:0.139):0.028):0.036,Indri_10:0.112):0.068,Indri_2:0.134):0.084);
((((((Indri_0:1.547,Indri_11:1.548):3.189,Indri_7:4.733):2.400,Indri_3:7.134):1.597,Indri_4:8.730):4.828,Indri_9:13.558):4.858,(((Indri_1:3.119,(Indri_5:2.039,(Indri_6:1.746,Indri_8:1.747):0.291):1.079):2.448,Indri_10:5.567):2.487,Indri_2:8.058):10.354);
((((((Indri_0:3.299,Indri_11:3.300):1.319,Indri_7:4.616):0.914,Indri_3:5.530):4.557,Indri_4:10.083):4.753,Indri_9:14.836):3.555,((((Indri_1:4.767,Indri_5:4.766):1.492,(Indri_6:4.499,Indri_8:4.501):1.756):1.458,Indri_10:7.715):2.658,Indri_2:10.375):8.017);
((((((Indri_0:2.980,Indri_11:2.980):0.089,Indri_7:3.069):4.090,Indri_3:7.159):4.742,Indri_4:11.901):3.978,Indri_9:15.879):0.568,((((Indri_1:3.583,Indri_5:3.583):5.486,(Indri_6:4.547,Indri_8:4.547):4.522):2.742,Indri_10:11.811):1.981,Indri_2:13.792):2.655);
((((((Indri_0:3.609,Indri_11:3.608):2.711,Indri_7:6.320):2.772,Indri_3:9.093):2.158,Indri_4:11.254):2.068,Indri_9:13.322):3.501,((((Indri_1:3.145,Indri_5:3.141):3.537,(Indri_6:0.652,Indri_8:0.650):6.032):1.295,Indri_10:7.977):1.702,Indri_2:9.676):7.144);
((((((Indri_0:3.654,Indri_11:3.656):2.326,Indri_7:5.983):4.316,Indri_3:10.296):2.487,Indri_4:12.785):4.191,Indri_9:16.978):2.765,((((Indri_1:3.903,(Indri_6:0.838,Indri_8:0.838):3.066):1.282,Indri_5:5.186):4.343,Indri_10:9.529):1.222,Indri_2:10.752):8.992);
((((((Indri_0:1.767,Indri_11:1.766):3.210,Indri_7:4.975):3.142,Indri_3:8.119):2.254,Indri_4:10.374):1.347,Indri_9:11.719):4.388,((((Indri_1:4.905,(Indri_6:0.656,Indri_8:0.657):4.248):3.957,Indri_5:8.861):3.159,Indri_10:12.018):2.116,Indri_2:14.132):1.974);
((((((Indri_0:3.744,Indri_11:3.744):0.954,Indri_7:4.697):1.662,Indri_3:6.360):3.223,Indri_4:9.583):3.457,Indri_9:13.040):2.320,((((Indri_1:2.465,(Indri_6:1.512,Indri_8:1.509):0.954):4.345,Indri_5:6.809):0.581,Indri_10:7.387):2.765,Indri_2:10.152):5.206);
((((((Indri_0:0.705,Indri_11:0.705):0.288,Indri_7:0.989):1.350,Indri_3:2.341):3.614,Indri_4:5.954):4.860,Indri_9:10.816):3.808,((((Indri_1:0.526,(Indri_6:0.450,Indri_8:0.449):0.076):0.602,Indri_5:1.123):3.146,Indri_10:4.270):4.888,Indri_2:9.157):5.471);
((((((Indri_0:3.817,Indri_11:3.820):3.789,Indri_7:7.607):2.010,Indri_3:9.618):5.138,Indri_4:14.753):1.006,Indri_9:15.759):2.926,((((Indri_1:5.888,(Indri_6:4.158,Indri_8:4.158):1.733):4.344,Indri_5:10.233):2.491,Indri_10:12.726):3.207,Indri_2:15.931):2.755);
((((((Indri_0:2.162,Indri_11:2.162):1.615,Indri_7:3.777):1.851,Indri_3:5.628):1.674,Indri_4:7.302):3.320,Indri_9:10.622):3.476,((((Indri_1:2.920,(Indri_6:1.052,Indri_8:1.052):1.868):4.724,Indri_5:7.644):1.729,Indri_10:9.373):2.070,Indri_2:11.443):2.655);
((((((Indri_0:0.667,Indri_11:0.668):4.051,Indri_7:4.722):3.470,Indri_3:8.192):2.382,Indri_4:10.573):4.238,Indri_9:14.812):1.059,((((Indri_1:6.260,(Indri_6:1.278,Indri_8:1.278):4.982):0.892,Indri_5:7.152):1.481,Indri_10:8.631):1.250,Indri_2:9.882):5.987);
((((((Indri_0:5.000,Indri_11:4.999):0.762,Indri_7:5.761):2.204,Indri_3:7.966):1.487,Indri_4:9.454):0.292,Indri_9:9.743):3.750,((((Indri_1:8.758,(Indri_6:4.542,Indri_8:4.542):4.217):1.606,Indri_5:10.363):2.135,Indri_10:12.498):0.338,Indri_2:12.833):0.660);
((((((Indri_0:1.092,Indri_11:1.091):4.201,Indri_7:5.290):2.281,Indri_3:7.570):2.660,Indri_4:10.232):2.033,Indri_9:12.264):4.678,((((Indri_1:7.470,(Indri_6:4.217,Indri_8:4.215):3.255):0.144,Indri_5:7.612):1.865,Indri_10:9.472):0.474,Indri_2:9.948):6.996);
((((((Indri_0:0.573,Indri_11:0.574):0.216,Indri_7:0.788):0.803,Indri_3:1.593):0.859,Indri_4:2.456):2.695,Indri_9:5.152):13.532,((((Indri_1:5.556,(Indri_6:0.645,Indri_8:0.645):4.911):3.049,Indri_5:8.603):4.897,Indri_10:13.504):0.969,Indri_2:14.472):4.212);
((((((Indri_0:5.098,Indri_11:5.098):1.496,Indri_7:6.596):1.679,Indri_3:8.276):0.479,Indri_4:8.751):4.692,Indri_9:13.441):8.876,((((Indri_1:8.944,(Indri_6:4.550,Indri_8:4.552):4.394):4.718,Indri_5:13.663):1.660,Indri_10:15.322):3.389,Indri_2:18.714):3.608);
(((((Indri_0:3.531,Indri_11:3.530):3.533,Indri_7:7.066):4.419,(Indri_3:3.984,Indri_4:3.982):7.501):2.985,Indri_9:14.466):2.432,((((Indri_1:4.972,(Indri_6:2.598,Indri_8:2.601):2.371):4.961,Indri_5:9.928):3.456,Indri_10:13.387):0.927,Indri_2:14.315):2.588);
(((((Indri_0:4.612,Indri_11:4.612):4.695,Indri_7:9.307):3.657,(Indri_3:0.544,Indri_4:0.544):12.420):0.776,Indri_9:13.740):2.993,((((Indri_1:3.280,(Indri_6:2.451,Indri_8:2.451):0.829):3.078,Indri_5:6.358):2.849,Indri_10:9.207):4.972,Indri_2:14.179):2.554);
(((((Indri_0:1.402,Indri_11:1.400):0.397,Indri_7:1.798):1.551,(Indri_3:1.405,Indri_4:1.406):1.942):4.426,Indri_9:7.773):10.629,((((Indri_1:7.106,(Indri_6:2.772,Indri_8:2.771):4.329):0.848,Indri_5:7.953):4.804,Indri_10:12.757):3.431,Indri_2:16.193):2.207);
(((((Indri_0:0.920,Indri_11:0.919):4.451,Indri_7:5.366):3.793,(Indri_3:1.431,Indri_4:1.432):7.733):3.324,Indri_9:12.484):3.054,((((Indri_1:5.258,(Indri_6:4.827,Indri_8:4.830):0.434):1.351,Indri_5:6.608):0.662,Indri_10:7.271):0.931,Indri_2:8.199):7.336);
(((((Indri_0:3.621,Indri_11:3.622):0.788,Indri_7:4.409):3.759,(Indri_3:4.544,Indri_4:4.542):3.628):4.163,Indri_9:12.334):1.565,((((Indri_1:3.795,(Indri_6:3.302,Indri_8:3.298):0.497):2.259,Indri_5:6.056):3.793,Indri_10:9.846):1.644,Indri_2:11.491):2.410);
(((((Indri_0:4.234,Indri_11:4.234):1.135,Indri_7:5.370):5.110,Indri_9:10.478):0.748,(Indri_3:3.522,Indri_4:3.522):7.706):8.493,((((Indri_1:8.666,(Indri_6:4.943,Indri_8:4.942):3.726):0.577,Indri_5:9.245):3.684,Indri_10:12.927):4.043,Indri_2:16.971):2.751);
(((((Indri_0:2.239,Indri_11:2.236):4.300,Indri_7:6.538):5.105,Indri_9:11.647):0.333,(Indri_3:3.479,Indri_4:3.482):8.499):5.228,((((Indri_1:2.531,(Indri_6:2.136,Indri_8:2.137):0.394):0.239,Indri_5:2.770):4.992,Indri_10:7.760):4.551,Indri_2:12.312):4.896);
(((((Indri_0:2.299,Indri_11:2.301):2.060,Indri_7:4.363):1.079,Indri_9:5.440):4.960,(Indri_3:3.516,Indri_4:3.515):6.886):3.490,((((Indri_1:1.151,Indri_5:1.151):4.083,(Indri_6:3.013,Indri_8:3.012):2.220):1.790,Indri_10:7.024):2.568,Indri_2:9.591):4.300);
(((((Indri_0:0.782,Indri_11:0.782):3.115,Indri_7:3.897):2.424,Indri_9:6.321):0.912,(Indri_3:4.093,Indri_4:4.093):3.140):6.624,(((Indri_1:6.668,(Indri_5:6.484,(Indri_6:4.531,Indri_8:4.531):1.953):0.184):1.989,Indri_10:8.657):0.382,Indri_2:9.039):4.818);
(((((Indri_0:2.952,Indri_11:2.951):1.226,Indri_7:4.182):1.227,(Indri_3:1.140,Indri_4:1.143):4.267):2.306,Indri_9:7.714):12.678,(((Indri_1:9.545,(Indri_5:4.888,(Indri_6:1.428,Indri_8:1.426):3.464):4.653):2.511,Indri_10:12.055):3.971,Indri_2:16.027):4.363);
(((((Indri_0:5.019,Indri_11:5.016):3.241,Indri_7:8.255):0.935,(Indri_3:2.676,Indri_4:2.672):6.517):4.837,Indri_9:14.029):2.308,(((Indri_1:6.337,(Indri_5:4.771,(Indri_6:0.460,Indri_8:0.462):4.310):1.568):0.119,Indri_10:6.458):4.533,Indri_2:10.994):5.345);
(((((Indri_0:0.750,Indri_11:0.751):4.166,Indri_7:4.912):1.693,(Indri_3:0.779,Indri_4:0.779):5.827):4.963,Indri_9:11.572):3.535,(((Indri_1:6.954,(Indri_5:4.941,(Indri_6:3.425,Indri_8:3.422):1.518):2.013):3.655,Indri_10:10.608):0.790,Indri_2:11.395):3.710);
(((((Indri_0:4.587,Indri_11:1.229):3.030,Indri_7:0.614):4.845,(Indri_3:0.836,Indri_4:0.656):3.343):1.061,Indri_9:2.442):3.098,(((Indri_1:3.230,(Indri_5:1.667,(Indri_6:3.969,Indri_8:2.369):3.262):1.865):3.103,Indri_10:2.675):2.681,Indri_2:1.853):4.556);
(((((Indri_0:0.602,Indri_11:3.453):4.692,Indri_7:3.576):0.046,(Indri_3:1.063,Indri_4:2.028):1.810):4.103,Indri_9:2.991):3.668,(((Indri_1:0.577,(Indri_5:2.651,(Indri_6:0.212,Indri_8:0.745):4.802):4.512):2.067,Indri_10:4.631):4.191,Indri_2:3.941):4.438);
(((((Indri_0:3.663,Indri_11:2.196):0.272,Indri_7:5.086):3.854,(Indri_3:1.666,Indri_4:2.634):1.219):3.144,Indri_9:4.249):1.854,(((Indri_1:3.029,(Indri_5:0.740,(Indri_6:3.092,Indri_8:0.198):2.827):0.821):1.728,Indri_10:0.403):4.530,Indri_2:2.929):4.622);
(((((Indri_0:1.799,Indri_11:2.938):3.472,Indri_7:1.623):4.153,(Indri_3:1.822,Indri_4:3.106):0.154):5.176,Indri_9:4.287):1.983,(((Indri_1:3.839,(Indri_5:4.504,(Indri_6:2.870,Indri_8:2.796):3.569):3.377):2.528,Indri_10:4.001):4.269,Indri_2:2.282):4.648);
(((((Indri_0:1.191,Indri_11:4.678):1.132,Indri_7:0.892):2.577,(Indri_3:3.779,Indri_4:4.059):0.574):1.493,Indri_9:4.074):1.569,(((Indri_1:3.483,(Indri_5:3.508,(Indri_6:4.908,Indri_8:2.159):1.851):2.810):3.186,Indri_10:0.351):1.203,Indri_2:4.380):0.351);
(((((Indri_0:4.309,Indri_11:3.213):1.913,Indri_7:4.239):4.129,(Indri_3:2.604,Indri_4:3.125):2.908):3.415,Indri_9:1.709):2.951,(((Indri_1:3.804,(Indri_5:1.746,(Indri_6:1.808,Indri_8:0.684):0.577):4.218):5.023,Indri_10:3.648):3.551,Indri_2:4.177):1.006);
(((((Indri_0:3.597,Indri_11:3.364):3.942,Indri_7:4.640):4.313,(Indri_3:4.852,Indri_4:0.046):0.591):1.545,Indri_9:1.672):0.605,(((Indri_1:2.598,(Indri_5:1.887,(Indri_6:1.233,Indri_8:1.669):0.393):4.186):3.967,Indri_10:2.345):4.199,Indri_2:2.697):2.652);
(((((Indri_0:1.631,Indri_11:2.461):1.491,Indri_7:4.702):3.470,(Indri_3:0.365,Indri_4:1.624):3.861):3.424,Indri_9:0.391):1.422,(((Indri_1:2.009,(Indri_5:0.723,(Indri_6:3.669,Indri_8:2.721):3.558):3.726):1.786,Indri_10:4.733):4.123,Indri_2:2.898):3.317);
(((((Indri_0:1.631,Indri_11:2.461):1.491,Indri_7:4.702):3.470,(Indri_3:0.370,Indri_4:1.624):3.861):3.424,Indri_9:0.391):1.422,(((Indri_1:2.009,(Indri_5:0.723,(Indri_6:3.669,Indri_8:2.721):3.558):3.726):1.786,Indri_10:4.733):4.123,Indri_2:2.898):3.317);
(((((Indri_0:1.631,Indri_11:2.461):1.491,Indri_7:4.702):3.470,(Indri_3:0.370,Indri_4:1.624):3.866):3.424,Indri_9:0.391):1.422,(((Indri_1:2.009,(Indri_5:0.723,(Indri_6:3.669,Indri_8:2.721):3.558):3.726):1.786,Indri_10:4.733):4.123,Indri_2:2.898):3.317);
(((((Indri_0:1.631,Indri_11:2.461):1.491,(Indri_3:0.370,Indri_4:1.624):3.866):3.470,Indri_7:4.711):3.424,Indri_9:0.391):1.422,(((Indri_1:2.009,(Indri_5:0.723,(Indri_6:3.669,Indri_8:2.721):3.558):3.726):1.786,Indri_10:4.733):4.123,Indri_2:2.898):3.317);
(((((Indri_0:1.631,Indri_11:2.461):1.491,(Indri_3:0.365,Indri_4:1.624):3.866):3.470,Indri_7:4.711):3.424,Indri_9:0.391):1.422,(((Indri_1:2.009,(Indri_5:0.723,(Indri_6:3.669,Indri_8:2.721):3.558):3.726):1.786,Indri_10:4.733):4.123,Indri_2:2.898):3.317);
(((((Indri_0:1.631,Indri_11:2.461):1.491,(Indri_3:0.365,Indri_4:1.624):3.866):3.470,Indri_7:4.711):3.424,Indri_9:0.391):1.422,(((Indri_1:2.009,(Indri_5:0.723,(Indri_6:3.669,Indri_8:2.721):3.558):3.716):1.786,Indri_10:4.733):4.123,Indri_2:2.898):3.317);
