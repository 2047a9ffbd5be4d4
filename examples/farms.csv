farm,district,enrolled,earlier_yield_2023,earlier_yield_2024,tree_age,acreage,later_harvest_2026
F001,Suhum,no,253,274,18,5.0,220
F002,Offinso,no,218,256,17,5.1,267
F003,Tafo,no,220,219,20,4.0,233
F004,Offinso,no,214,251,23,5.8,259
F005,Tafo,no,211,229,26,3.6,234
F006,Tafo,no,213,204,20,3.3,198
F007,Suhum,no,310,284,18,4.0,305
F008,Juaboso,no,215,270,19,7.5,231
F009,Juaboso,no,167,147,20,7.5,177
F010,Offinso,no,152,146,23,3.6,189
F011,Suhum,yes,309,304,19,4.8,317
F012,Tafo,no,251,279,15,5.8,271
F013,Suhum,no,188,186,20,4.9,214
F014,Juaboso,no,264,258,13,4.9,301
F015,Suhum,yes,181,204,20,2.3,261
F016,Juaboso,no,273,258,20,4.5,239
F017,Offinso,no,216,225,24,4.8,244
F018,Offinso,no,315,319,24,2.4,311
F019,Offinso,no,256,262,16,5.3,334
F020,Juaboso,no,256,225,21,4.4,288
F021,Suhum,no,106,133,24,4.7,143
F022,Tafo,no,153,163,25,5.1,150
F023,Juaboso,no,264,238,24,5.3,279
F024,Tafo,no,298,280,19,2.0,280
F025,Offinso,no,280,314,16,3.9,301
F026,Juaboso,no,257,249,21,5.7,293
F027,Offinso,no,177,205,25,1.9,202
F028,Suhum,no,238,277,17,3.1,291
F029,Tafo,no,271,270,22,3.5,323
F030,Juaboso,no,288,321,23,4.9,321
F031,Suhum,no,290,293,19,3.9,326
F032,Offinso,yes,300,301,11,4.3,374
F033,Suhum,no,245,252,19,3.4,307
F034,Tafo,no,192,197,30,4.5,181
F035,Offinso,no,258,293,17,6.5,275
F036,Offinso,no,341,335,20,6.5,358
F037,Juaboso,no,313,356,14,3.5,309
F038,Juaboso,no,261,215,14,3.3,251
F039,Juaboso,no,274,306,19,5.2,275
F040,Tafo,no,238,252,21,5.9,263
F041,Suhum,no,194,232,24,2.1,179
F042,Juaboso,no,304,259,21,3.0,305
F043,Offinso,no,293,269,23,2.5,286
F044,Offinso,no,235,217,16,2.3,206
F045,Juaboso,no,315,262,20,8.5,303
F046,Offinso,no,281,311,9,2.8,286
F047,Tafo,no,205,201,18,2.7,192
F048,Juaboso,yes,334,355,15,2.8,380
F049,Tafo,no,165,178,20,3.9,234
F050,Suhum,no,121,119,20,1.4,149
F051,Juaboso,no,163,152,24,2.5,139
F052,Juaboso,no,248,236,20,5.5,256
F053,Tafo,no,277,269,21,3.8,299
F054,Offinso,no,345,294,11,3.9,322
F055,Suhum,no,213,219,16,3.8,204
F056,Juaboso,no,183,198,18,5.0,182
F057,Juaboso,no,212,274,17,5.7,245
F058,Tafo,no,143,211,14,6.8,181
F059,Offinso,no,228,219,22,4.2,233
F060,Juaboso,no,185,204,17,3.4,241
F061,Offinso,no,163,160,18,4.9,229
F062,Juaboso,no,222,244,15,6.1,237
F063,Offinso,no,92,111,22,1.5,160
F064,Tafo,no,186,209,16,4.1,181
F065,Tafo,no,272,250,20,5.6,318
F066,Juaboso,no,150,149,20,5.3,163
F067,Offinso,no,199,230,15,3.4,226
F068,Tafo,no,154,165,22,3.1,157
F069,Offinso,no,202,203,17,2.6,241
F070,Offinso,no,290,302,19,6.9,297
F071,Suhum,no,232,239,28,1.9,225
F072,Juaboso,no,219,181,21,2.2,194
F073,Offinso,yes,261,279,21,6.2,363
F074,Offinso,no,209,228,17,4.7,230
F075,Tafo,no,263,224,20,2.1,298
F076,Suhum,no,295,284,22,4.6,295
F077,Suhum,no,223,249,19,4.3,269
F078,Tafo,yes,227,214,20,3.7,322
F079,Suhum,no,322,275,17,3.3,302
F080,Tafo,no,208,233,15,3.9,241
F081,Suhum,no,320,337,12,4.6,328
F082,Suhum,no,271,245,16,3.2,281
F083,Offinso,no,161,198,19,3.7,178
F084,Suhum,no,274,281,17,7.6,277
F085,Juaboso,no,212,235,18,1.5,259
F086,Suhum,yes,246,244,18,4.0,285
F087,Suhum,no,180,162,,4.9,151
F088,Juaboso,no,207,202,14,4.5,187
F089,Suhum,no,275,324,12,4.6,298
F090,Suhum,no,278,251,19,3.7,242
F091,Suhum,no,201,211,21,1.7,228
F092,Suhum,no,263,257,27,6.0,205
F093,Offinso,no,300,334,17,3.6,329
F094,Suhum,no,280,270,19,4.0,297
F095,Offinso,no,156,218,29,2.7,209
F096,Juaboso,no,201,205,26,4.6,224
F097,Tafo,no,272,268,18,1.8,240
F098,Juaboso,no,296,310,9,5.3,281
F099,Juaboso,no,204,168,23,3.1,174
F100,Tafo,yes,278,305,23,4.6,334
F101,Juaboso,no,200,263,14,2.4,279
F102,Offinso,no,176,238,18,3.7,238
F103,Suhum,no,261,272,15,6.2,249
F104,Tafo,no,169,214,17,6.2,223
F105,Tafo,no,144,153,20,1.7,141
F106,Tafo,no,220,236,20,3.9,240
F107,Offinso,no,124,130,19,2.4,141
F108,Tafo,no,248,220,25,7.0,240
F109,Juaboso,no,202,210,28,2.0,194
F110,Offinso,no,283,269,20,3.9,322
F111,Tafo,no,282,292,,4.9,340
F112,Suhum,no,321,334,24,5.0,307
F113,Offinso,no,217,226,21,2.8,250
F114,Tafo,no,313,299,14,3.5,322
F115,Juaboso,no,263,254,10,3.5,308
F116,Tafo,no,254,254,19,4.5,300
F117,Tafo,yes,284,301,14,5.8,337
F118,Tafo,no,273,213,23,4.7,220
F119,Tafo,no,211,216,21,3.0,225
F120,Juaboso,no,187,162,23,3.8,197
F121,Offinso,no,226,199,19,4.9,233
F122,Suhum,no,352,368,15,5.2,368
F123,Suhum,no,265,332,22,3.8,286
F124,Suhum,no,220,204,28,3.3,194
F125,Juaboso,no,326,340,19,4.8,352
F126,Juaboso,no,211,214,18,3.1,217
F127,Suhum,no,256,234,18,3.2,271
F128,Offinso,no,255,245,15,3.3,254
F129,Tafo,no,139,149,27,1.6,193
F130,Offinso,no,197,193,23,3.9,216
F131,Tafo,no,257,270,21,2.7,257
F132,Suhum,no,221,229,24,4.0,233
F133,Tafo,no,135,122,21,3.3,185
F134,Juaboso,no,249,255,17,5.6,265
F135,Juaboso,no,211,240,25,4.1,234
F136,Juaboso,no,192,226,16,1.6,247
F137,Suhum,no,259,282,23,9.6,284
F138,Suhum,no,282,275,20,2.3,286
F139,Offinso,no,189,205,26,5.0,235
F140,Juaboso,no,130,170,24,2.2,176
F141,Juaboso,no,264,294,,5.7,269
F142,Offinso,no,272,317,17,3.0,334
F143,Offinso,no,113,135,26,1.9,162
F144,Offinso,no,152,157,30,2.1,172
F145,Suhum,no,261,304,15,3.8,267
F146,Juaboso,no,282,308,19,6.5,288
F147,Offinso,no,305,310,21,3.0,294
F148,Tafo,yes,300,302,14,4.0,395
F149,Offinso,no,230,239,,3.8,261
F150,Offinso,no,220,222,27,1.9,224
F151,Tafo,no,333,329,16,5.0,324
F152,Suhum,no,231,243,15,3.1,259
F153,Juaboso,no,223,273,16,4.8,261
F154,Juaboso,no,280,302,20,6.3,292
F155,Tafo,no,287,280,24,5.7,322
F156,Suhum,no,170,152,16,5.0,182
F157,Tafo,no,307,297,25,5.2,299
F158,Offinso,no,226,209,20,3.2,226
F159,Tafo,no,157,145,25,2.4,178
F160,Offinso,no,273,281,22,6.9,304
F161,Offinso,no,245,224,18,5.4,205
F162,Suhum,no,219,212,16,5.9,226
F163,Offinso,no,198,199,17,1.4,252
F164,Suhum,no,223,256,17,4.5,269
F165,Suhum,no,240,246,24,5.7,222
F166,Suhum,no,182,223,17,3.7,190
F167,Tafo,no,150,217,27,5.5,202
F168,Suhum,no,254,304,17,3.4,302
F169,Tafo,no,263,245,22,4.7,322
F170,Offinso,yes,244,285,18,3.7,277
F171,Tafo,no,190,201,26,5.4,163
F172,Juaboso,no,292,268,22,4.6,285
F173,Juaboso,no,229,240,19,5.7,223
F174,Tafo,no,324,303,22,4.5,344
F175,Juaboso,no,276,254,25,8.5,279
F176,Tafo,yes,352,352,16,8.8,425
F177,Juaboso,no,235,250,15,3.3,222
F178,Tafo,no,199,144,25,3.0,225
F179,Offinso,no,319,296,14,2.6,295
F180,Suhum,no,205,215,25,5.3,183
F181,Tafo,no,142,153,19,2.4,197
F182,Tafo,yes,266,250,14,3.8,300
F183,Juaboso,no,191,179,24,2.7,199
F184,Tafo,no,285,330,7,4.4,365
F185,Juaboso,yes,272,264,20,4.3,268
F186,Suhum,yes,242,291,24,5.0,279
F187,Offinso,no,274,272,22,5.3,302
F188,Juaboso,no,202,222,17,3.2,187
F189,Tafo,no,163,181,30,2.5,223
F190,Suhum,no,279,253,19,4.4,306
F191,Offinso,no,241,243,24,2.0,243
F192,Suhum,no,266,270,21,4.1,260
F193,Juaboso,no,321,306,15,6.1,283
F194,Juaboso,no,219,242,22,3.2,221
F195,Offinso,no,173,161,15,3.9,204
F196,Suhum,no,159,147,17,2.9,178
F197,Offinso,no,203,239,25,3.5,238
F198,Tafo,no,234,239,16,2.1,235
F199,Juaboso,no,212,221,24,4.5,249
F200,Suhum,no,244,239,17,4.2,280
F201,Offinso,no,256,214,20,4.9,279
F202,Tafo,no,317,327,,7.1,361
F203,Tafo,no,232,235,10,5.4,277
F204,Offinso,no,269,269,10,4.0,354
F205,Tafo,no,201,174,25,1.9,184
F206,Juaboso,no,244,211,19,2.1,220
F207,Suhum,no,247,305,22,5.3,310
F208,Suhum,yes,241,252,25,2.0,285
F209,Juaboso,no,152,203,18,7.1,187
F210,Suhum,no,312,322,15,6.5,310
F211,Juaboso,no,259,231,18,7.5,272
F212,Offinso,no,254,255,25,8.0,311
F213,Tafo,yes,301,281,17,3.1,341
F214,Juaboso,no,209,213,24,5.4,219
F215,Suhum,no,177,211,18,2.2,222
F216,Suhum,no,186,235,19,7.4,223
F217,Offinso,no,252,264,17,2.9,273
F218,Juaboso,no,238,258,15,2.4,272
F219,Tafo,yes,353,356,14,4.0,385
F220,Tafo,yes,315,254,17,4.0,317
F221,Suhum,no,226,246,18,1.8,255
F222,Tafo,no,216,229,14,3.7,222
F223,Suhum,no,320,293,24,7.3,302
F224,Suhum,yes,293,354,20,5.2,430
F225,Offinso,no,271,272,13,4.7,279
F226,Offinso,no,271,264,19,5.2,279
F227,Tafo,no,261,271,18,4.1,326
F228,Offinso,no,286,316,16,5.0,303
F229,Juaboso,no,332,353,16,4.8,312
F230,Tafo,no,212,231,24,5.4,263
F231,Offinso,no,303,308,12,4.9,305
F232,Suhum,no,333,277,12,5.9,325
F233,Juaboso,no,183,175,25,3.3,186
F234,Offinso,no,218,246,27,6.7,289
F235,Tafo,no,224,225,24,1.9,234
F236,Suhum,no,146,123,20,6.9,201
F237,Tafo,no,203,192,19,5.8,229
F238,Offinso,no,207,188,17,1.9,201
F239,Tafo,no,310,280,10,8.7,294
F240,Tafo,no,210,219,18,2.6,272
F241,Tafo,no,224,220,17,3.6,232
F242,Juaboso,no,134,142,30,2.5,150
F243,Juaboso,no,288,302,24,3.1,323
F244,Offinso,no,203,235,20,4.8,233
F245,Suhum,no,194,225,22,1.7,233
F246,Tafo,no,282,304,19,6.5,310
F247,Tafo,no,266,278,23,5.4,306
F248,Offinso,no,195,221,16,2.8,233
F249,Juaboso,no,267,234,12,4.6,290
F250,Tafo,no,125,135,29,5.1,112
F251,Tafo,no,244,184,16,2.3,277
F252,Suhum,yes,349,309,16,2.8,366
F253,Offinso,no,177,217,18,4.2,233
F254,Tafo,yes,318,303,16,6.3,333
F255,Offinso,no,312,306,18,9.0,325
F256,Suhum,no,331,334,18,5.5,321
F257,Offinso,no,319,295,21,4.4,284
F258,Juaboso,no,189,201,21,2.4,195
F259,Tafo,no,267,260,23,8.8,270
F260,Tafo,no,275,300,20,3.5,300
F261,Juaboso,no,184,133,27,3.0,216
F262,Offinso,no,243,267,18,3.5,267
F263,Suhum,no,253,236,15,7.0,257
F264,Offinso,no,218,207,24,4.1,258
F265,Suhum,no,303,363,,5.2,347
F266,Offinso,no,284,299,16,5.0,379
F267,Offinso,no,301,285,13,6.8,299
F268,Offinso,no,187,182,30,3.9,211
F269,Suhum,no,145,117,23,3.8,182
F270,Tafo,no,337,332,20,3.7,293
F271,Offinso,yes,284,265,13,5.5,328
F272,Tafo,yes,256,287,22,3.5,298
F273,Suhum,no,236,232,23,3.5,206
F274,Suhum,yes,251,285,24,2.9,360
F275,Juaboso,no,377,367,18,10.9,392
F276,Juaboso,yes,331,294,17,4.7,354
F277,Juaboso,no,268,300,18,4.7,292
F278,Offinso,yes,278,282,19,5.8,313
F279,Tafo,no,263,244,15,5.4,272
F280,Juaboso,no,180,158,27,3.4,184
F281,Juaboso,no,313,328,18,3.7,297
F282,Juaboso,no,193,201,23,2.9,195
F283,Suhum,no,200,212,32,1.7,217
F284,Tafo,no,218,224,25,10.2,216
F285,Juaboso,no,269,282,21,8.0,297
F286,Tafo,no,173,224,21,3.9,217
F287,Suhum,no,182,218,16,6.0,180
F288,Suhum,no,203,230,20,6.6,217
F289,Tafo,no,225,239,26,2.1,245
F290,Juaboso,no,334,296,9,5.0,344
F291,Offinso,no,368,348,15,5.3,346
F292,Juaboso,no,210,209,19,4.3,199
F293,Suhum,no,122,124,17,3.5,173
F294,Suhum,no,282,282,20,2.5,324
F295,Offinso,no,244,256,15,4.5,240
F296,Juaboso,no,229,267,20,4.3,259
F297,Offinso,yes,234,235,18,1.8,285
F298,Juaboso,no,284,292,20,6.9,287
F299,Tafo,no,334,282,26,3.8,294
F300,Suhum,no,295,312,24,5.3,312
F301,Suhum,no,281,219,12,3.4,287
F302,Suhum,no,251,263,12,2.7,239
F303,Juaboso,no,240,247,24,3.7,267
F304,Offinso,no,174,186,15,6.1,151
F305,Juaboso,no,193,174,16,4.2,239
F306,Tafo,no,259,270,21,5.2,274
F307,Offinso,no,191,210,,2.9,231
F308,Juaboso,no,213,264,23,3.7,262
F309,Offinso,no,259,230,28,4.4,283
F310,Juaboso,yes,335,308,10,7.7,371
F311,Offinso,no,183,193,27,3.6,173
F312,Offinso,no,223,202,19,5.3,198
F313,Offinso,no,286,301,13,2.7,345
F314,Juaboso,no,162,122,21,4.6,162
F315,Juaboso,no,270,280,23,3.0,259
F316,Suhum,no,260,265,16,6.4,239
F317,Tafo,no,201,199,24,2.1,226
F318,Tafo,no,271,277,28,7.9,233
F319,Offinso,no,176,143,21,1.8,169
F320,Offinso,no,244,264,23,3.2,278
F321,Suhum,no,210,273,11,4.6,267
F322,Suhum,no,307,289,19,6.7,295
F323,Suhum,no,152,153,20,2.2,155
F324,Juaboso,no,252,289,18,4.6,287
F325,Juaboso,no,254,191,17,4.1,282
F326,Suhum,yes,259,253,21,4.9,309
F327,Juaboso,no,234,221,27,3.2,270
F328,Offinso,no,278,249,21,5.4,311
F329,Suhum,no,178,142,18,5.2,156
F330,Suhum,no,262,276,12,6.1,274
F331,Offinso,no,287,261,19,5.6,291
F332,Juaboso,yes,309,286,15,6.3,299
F333,Suhum,no,252,248,14,3.1,214
F334,Offinso,no,238,291,20,3.6,268
F335,Juaboso,no,236,252,23,6.2,218
F336,Tafo,no,268,259,19,3.1,313
F337,Suhum,no,260,222,23,2.5,262
F338,Juaboso,no,207,205,16,3.4,234
F339,Tafo,no,201,197,17,2.5,209
F340,Juaboso,no,395,392,10,6.1,390
F341,Tafo,yes,327,341,23,8.6,390
F342,Tafo,no,267,296,19,3.4,278
F343,Suhum,no,347,355,9,3.3,327
F344,Suhum,no,295,343,7,4.6,358
F345,Offinso,no,306,280,16,5.6,328
F346,Offinso,no,198,199,20,6.2,238
F347,Juaboso,no,263,298,27,5.6,260
F348,Juaboso,yes,202,257,20,3.6,288
F349,Tafo,no,172,209,18,3.7,220
F350,Offinso,no,222,200,19,3.2,245
F351,Offinso,no,248,250,21,5.2,264
F352,Tafo,yes,332,327,20,6.7,350
F353,Tafo,no,198,211,19,4.5,237
F354,Offinso,no,227,233,23,2.2,216
F355,Suhum,no,215,237,13,3.2,285
F356,Tafo,yes,267,319,21,4.0,350
F357,Offinso,no,233,295,19,4.1,263
F358,Suhum,no,294,336,21,5.0,351
F359,Juaboso,no,288,224,17,3.0,253
F360,Suhum,no,218,233,19,2.0,235
F361,Tafo,no,125,142,27,5.7,173
F362,Juaboso,no,214,210,12,3.0,189
F363,Suhum,no,144,165,24,5.1,174
F364,Juaboso,no,218,230,24,3.0,222
F365,Offinso,no,222,200,23,3.1,247
F366,Suhum,no,302,326,,4.8,298
F367,Suhum,no,264,309,27,3.0,269
F368,Offinso,no,175,190,19,5.4,243
F369,Offinso,no,276,274,25,2.4,288
F370,Juaboso,no,313,326,18,7.1,327
F371,Offinso,no,207,212,,3.3,176
F372,Suhum,no,219,209,19,3.2,212
F373,Juaboso,no,172,219,22,2.4,186
F374,Juaboso,no,293,288,17,6.8,283
F375,Juaboso,no,176,209,17,3.2,193
F376,Juaboso,no,197,196,21,2.6,201
F377,Suhum,yes,204,179,21,3.6,287
F378,Suhum,no,282,288,19,5.7,275
F379,Juaboso,no,150,164,26,3.2,131
F380,Offinso,no,259,241,24,5.0,272
F381,Offinso,yes,230,230,22,4.7,342
F382,Juaboso,yes,240,252,,5.3,333
F383,Juaboso,yes,318,304,20,4.4,374
F384,Suhum,no,272,269,22,5.6,327
F385,Offinso,no,260,250,16,3.0,235
F386,Suhum,no,292,296,22,3.6,321
F387,Juaboso,no,199,223,25,2.7,215
F388,Juaboso,no,278,306,15,4.0,278
F389,Tafo,no,253,277,15,6.6,314
F390,Offinso,no,292,244,19,3.5,268
F391,Tafo,yes,296,257,20,2.2,302
F392,Juaboso,no,124,143,19,1.5,178
F393,Tafo,no,223,256,16,3.3,252
F394,Juaboso,no,275,322,19,6.6,289
F395,Offinso,no,225,260,13,4.6,221
F396,Tafo,yes,273,304,11,4.8,334
F397,Suhum,no,185,199,16,3.6,221
F398,Juaboso,no,237,238,28,5.2,228
F399,Juaboso,no,198,197,27,4.8,210
F400,Suhum,yes,248,281,18,3.6,310
F401,Tafo,no,274,266,17,5.0,296
F402,Tafo,no,163,164,26,3.0,210
F403,Offinso,no,304,312,18,4.1,341
F404,Offinso,no,167,210,24,4.0,198
F405,Offinso,no,224,291,16,5.3,294
F406,Offinso,no,230,220,28,5.1,268
F407,Juaboso,no,199,198,26,4.4,212
F408,Juaboso,no,180,142,21,2.2,204
F409,Juaboso,no,251,277,27,3.6,227
F410,Suhum,no,191,183,23,4.0,221
F411,Tafo,no,272,243,21,4.4,277
F412,Offinso,no,276,257,13,3.7,249
F413,Suhum,no,343,334,9,7.5,389
F414,Tafo,no,256,250,18,6.2,267
F415,Suhum,no,283,295,23,5.8,293
F416,Offinso,no,187,191,15,2.5,169
F417,Tafo,yes,307,310,11,5.0,383
F418,Suhum,no,212,245,10,3.4,254
F419,Suhum,no,290,319,17,5.6,304
F420,Offinso,no,170,175,29,5.6,208
F421,Tafo,no,222,235,16,3.8,289
F422,Juaboso,no,180,155,26,4.3,192
F423,Suhum,no,225,253,20,2.9,237
F424,Tafo,no,247,253,15,4.3,250
F425,Suhum,no,252,266,24,8.7,265
F426,Tafo,no,230,217,19,4.3,241
F427,Suhum,no,199,231,23,7.9,232
F428,Juaboso,no,202,163,26,4.2,218
F429,Offinso,no,187,229,18,3.3,256
F430,Offinso,no,195,206,22,3.0,251
F431,Suhum,no,296,284,15,4.0,319
F432,Offinso,no,280,259,22,3.2,215
F433,Suhum,no,234,275,15,3.1,284
F434,Offinso,no,216,200,21,2.3,201
F435,Suhum,no,235,229,20,5.0,259
F436,Juaboso,no,309,290,20,4.3,290
F437,Tafo,no,262,238,18,4.9,276
F438,Tafo,no,294,295,14,5.1,278
F439,Suhum,no,194,174,20,5.0,196
F440,Suhum,no,310,307,20,4.4,321
F441,Suhum,no,214,233,27,3.6,235
F442,Juaboso,no,257,220,15,7.4,272
F443,Juaboso,no,211,227,16,2.7,247
F444,Offinso,no,226,226,20,2.4,251
F445,Tafo,no,231,207,24,3.5,232
F446,Tafo,yes,333,329,13,4.5,368
F447,Offinso,no,152,202,24,3.5,207
F448,Juaboso,yes,271,248,15,4.9,289
F449,Tafo,no,331,325,14,6.8,343
F450,Tafo,no,229,218,16,2.5,261
F451,Juaboso,no,247,278,14,7.5,281
F452,Suhum,no,252,266,26,4.3,258
F453,Juaboso,no,202,232,20,8.3,248
F454,Juaboso,no,221,268,20,5.3,264
F455,Tafo,no,163,186,23,2.8,212
F456,Tafo,yes,285,258,13,8.1,312
F457,Suhum,no,252,267,18,8.8,305
F458,Offinso,no,251,275,22,7.7,280
F459,Suhum,no,322,337,23,7.5,332
F460,Offinso,no,139,124,18,2.8,167
F461,Tafo,no,245,284,18,5.9,284
F462,Tafo,no,304,316,16,10.3,319
F463,Offinso,no,222,251,21,4.1,235
F464,Juaboso,no,153,132,18,1.6,150
F465,Suhum,no,216,219,21,2.3,250
F466,Juaboso,no,260,251,22,3.3,303
F467,Offinso,no,294,326,19,4.0,342
F468,Offinso,no,177,196,23,3.6,172
F469,Suhum,no,299,266,24,7.5,263
F470,Offinso,no,197,216,27,4.6,199
F471,Juaboso,no,181,171,30,2.5,184
F472,Suhum,no,170,182,26,2.6,158
F473,Tafo,no,362,367,9,5.9,342
F474,Suhum,no,245,270,17,3.1,291
F475,Suhum,no,189,228,17,2.7,240
F476,Offinso,no,223,216,15,3.4,226
F477,Offinso,yes,291,255,18,4.5,352
F478,Offinso,no,265,258,,7.4,317
F479,Juaboso,no,181,216,21,2.3,187
F480,Tafo,no,239,220,26,2.9,250
F481,Juaboso,no,207,210,18,4.1,236
F482,Tafo,no,200,181,21,3.5,222
F483,Tafo,no,361,339,23,5.3,307
F484,Juaboso,no,128,90,26,1.6,158
F485,Offinso,no,170,198,28,5.4,200
F486,Juaboso,yes,191,192,15,5.4,238
F487,Offinso,no,173,208,19,5.3,197
F488,Tafo,no,212,253,21,2.9,237
F489,Suhum,no,253,239,23,4.4,241
F490,Suhum,no,294,334,11,3.0,352
F491,Tafo,no,279,275,24,5.0,280
F492,Suhum,no,119,153,29,1.8,159
F493,Suhum,no,150,150,24,4.7,137
F494,Suhum,no,311,264,22,5.4,261
F495,Suhum,no,203,189,17,3.4,205
F496,Juaboso,no,322,328,20,9.7,355
F497,Juaboso,no,289,278,12,2.6,288
F498,Offinso,no,163,138,17,3.1,207
F499,Juaboso,no,222,215,12,7.4,215
F500,Tafo,no,335,290,19,5.4,327
F501,Suhum,no,119,141,25,3.0,134
F502,Juaboso,no,180,201,17,3.1,197
F503,Tafo,no,204,157,18,3.4,228
F504,Juaboso,no,162,156,22,2.2,149
F505,Suhum,no,289,300,19,6.0,325
F506,Offinso,no,254,205,18,5.4,232
F507,Tafo,no,173,125,24,3.4,169
F508,Tafo,no,206,212,17,2.4,213
F509,Suhum,no,279,270,23,3.6,293
F510,Suhum,no,221,249,20,3.3,285
F511,Juaboso,no,199,207,17,3.2,176
F512,Tafo,no,288,294,16,7.7,291
F513,Juaboso,yes,265,274,21,2.6,320
F514,Offinso,yes,324,320,15,3.5,391
F515,Tafo,no,279,293,13,4.2,314
F516,Offinso,no,298,302,19,2.4,300
F517,Suhum,no,229,270,23,2.8,241
F518,Juaboso,no,189,153,27,2.6,148
F519,Suhum,no,213,225,14,2.3,216
F520,Suhum,no,143,180,16,2.8,185
F521,Suhum,yes,232,203,21,2.9,279
F522,Tafo,no,115,149,20,5.4,204
F523,Juaboso,no,175,150,16,1.9,245
F524,Offinso,no,182,237,17,5.6,240
F525,Tafo,no,197,218,17,4.4,222
F526,Tafo,yes,284,316,19,4.8,348
F527,Offinso,yes,302,280,18,3.1,331
F528,Juaboso,no,234,198,21,3.1,216
F529,Juaboso,no,239,271,,4.4,231
F530,Juaboso,no,282,305,15,2.8,308
F531,Offinso,no,288,302,20,6.4,288
F532,Juaboso,no,275,241,23,2.4,217
F533,Tafo,yes,226,244,14,2.4,318
F534,Tafo,no,280,284,28,3.3,301
F535,Tafo,no,230,232,18,3.2,229
F536,Juaboso,yes,301,291,12,5.6,270
F537,Tafo,no,168,196,20,1.8,208
F538,Tafo,no,287,283,18,3.4,292
F539,Tafo,no,188,200,24,4.8,228
F540,Tafo,no,256,288,9,6.3,320
F541,Suhum,no,202,224,22,6.4,223
F542,Juaboso,no,306,280,19,2.7,294
F543,Juaboso,no,136,118,28,2.6,173
F544,Suhum,no,213,242,15,3.0,264
F545,Tafo,no,250,238,21,4.3,265
F546,Suhum,no,138,217,17,1.3,165
F547,Tafo,no,262,267,20,5.4,258
F548,Juaboso,no,200,200,18,4.4,174
F549,Offinso,no,156,163,19,5.9,185
F550,Offinso,no,331,390,21,6.9,387
F551,Suhum,no,183,189,23,2.7,221
F552,Suhum,no,224,262,21,2.7,220
F553,Juaboso,no,253,263,23,2.2,297
F554,Offinso,no,240,247,14,2.4,271
F555,Tafo,no,168,182,33,2.0,204
F556,Tafo,no,256,254,17,7.6,262
F557,Suhum,no,279,283,19,4.8,246
F558,Juaboso,no,297,298,20,2.8,317
F559,Suhum,no,267,279,17,5.2,290
F560,Suhum,no,290,294,17,7.9,298
F561,Tafo,no,114,173,22,3.8,197
F562,Suhum,no,319,365,14,9.2,338
F563,Juaboso,no,361,329,13,6.4,344
F564,Offinso,no,252,268,22,2.0,279
F565,Offinso,no,198,213,20,3.5,231
F566,Offinso,no,266,291,19,7.2,307
F567,Suhum,no,164,197,33,3.4,203
F568,Juaboso,no,215,249,10,3.7,296
F569,Suhum,no,257,242,17,3.6,257
F570,Juaboso,no,245,273,21,9.0,270
F571,Juaboso,no,124,144,32,1.9,172
F572,Tafo,no,194,197,21,3.0,252
F573,Offinso,no,252,230,25,9.4,276
F574,Juaboso,yes,244,221,22,3.1,285
F575,Suhum,no,207,200,22,4.2,239
F576,Offinso,no,261,293,22,3.4,305
F577,Offinso,no,143,165,25,5.1,143
F578,Juaboso,no,223,261,19,4.1,261
F579,Juaboso,no,173,181,28,3.3,174
F580,Tafo,no,288,297,19,3.5,284
F581,Juaboso,no,197,187,27,2.1,174
F582,Suhum,yes,218,242,14,5.4,279
F583,Tafo,no,222,194,20,4.8,210
F584,Tafo,no,255,239,15,5.6,321
F585,Offinso,no,156,168,24,3.8,183
F586,Tafo,no,314,319,14,3.7,364
F587,Juaboso,yes,327,326,11,4.2,407
F588,Offinso,no,270,268,16,7.2,286
F589,Offinso,no,269,270,,5.2,306
F590,Juaboso,no,268,225,19,5.4,235
F591,Suhum,no,174,205,25,1.8,228
F592,Suhum,no,165,195,,3.8,196
F593,Tafo,no,287,313,23,5.1,268
F594,Suhum,yes,279,329,18,2.8,385
F595,Juaboso,no,197,264,24,4.2,232
F596,Suhum,no,256,224,24,2.9,267
F597,Juaboso,no,186,189,24,4.4,212
F598,Tafo,yes,286,264,23,4.0,319
F599,Offinso,yes,213,239,21,5.0,304
F600,Offinso,no,244,229,14,5.3,249
