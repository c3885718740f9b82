junction j0 j1 j2 j3 j4 j5 j6 j7 j8 j9 j10 j11 j12 j13 j14
junction j15 j16 j17 j18 j19 j20 j21 j22 j23 j24 j25 j26 j27 j28 j29
junction j30 j31 j32 j33 j34 j35 j36 j37 j38 j39 j40 j41 j42 j43 j44
junction j45 j46 j47 j48 j49 j50 j51 j52 j53 j54 j55 j56 j57 j58 j59
junction j60 j61 j62 j63 j64 j65 j66 j67 j68 j69 j70 j71 j72 j73 j74
junction j75 j76 j77 j78 j79 j80 j81 j82 j83 j84 j85 j86 j87 j88 j89
junction j90 j91 j92 j93 j94 j95 j96 j97 j98 j99 j100 j101 j102 j103 j104
junction j105 j106 j107 j108 j109 j110 j111 j112 j113 j114 j115 j116 j117 j118 j119
junction j120 j121 j122 j123 j124 j125 j126 j127 j128 j129 j130 j131 j132 j133 j134
junction j135 j136 j137 j138 j139 j140 j141 j142 j143 j144 j145 j146 j147 j148 j149
junction j150 j151 j152 j153 j154 j155 j156 j157 j158 j159 j160 j161 j162 j163 j164
junction j165 j166 j167 j168 j169 j170 j171 j172 j173 j174 j175 j176 j177 j178 j179
junction j180 j181 j182 j183 j184 j185 j186 j187 j188 j189 j190 j191 j192 j193 j194
junction j195 j196 j197 j198 j199 j200 j201 j202 j203 j204 j205 j206 j207 j208 j209
junction j210 j211 j212 j213 j214 j215 j216 j217 j218 j219 j220 j221 j222 j223 j224
trail t0 j97 j198 474
trail t1 j53 j114 439
trail t2 j129 j188 713
trail t3 j91 j176 503
trail t4 j147 j210 266
trail t5 j35 j65 1108
trail t6 j6 j213 438
trail t7 j85 j116 136
trail t8 j156 j164 404
trail t9 j160 j193 147
trail t10 j110 j202 808
trail t11 j93 j144 357
trail t12 j87 j136 640
trail t13 j71 j179 255
trail t14 j65 j143 245
trail t15 j183 j194 290
trail t16 j47 j182 919
trail t17 j51 j123 214
trail t18 j87 j175 304
trail t19 j81 j201 356
trail t20 j144 j200 386
trail t21 j37 j103 1360
trail t22 j9 j101 93
trail t23 j141 j224 581
trail t24 j118 j193 862
trail t25 j64 j117 555
trail t26 j33 j74 885
trail t27 j43 j49 286
trail t28 j36 j119 1229
trail t29 j116 j200 403
trail t30 j162 j188 149
trail t31 j109 j134 164
trail t32 j165 j203 182
trail t33 j73 j123 395
trail t34 j64 j96 717
trail t35 j1 j63 71
trail t36 j175 j219 409
trail t37 j180 j208 643
trail t38 j89 j193 148
trail t39 j4 j202 473
trail t40 j9 j174 64
trail t41 j140 j202 464
trail t42 j83 j201 354
trail t43 j118 j133 1069
trail t44 j33 j165 627
trail t45 j81 j146 276
trail t46 j148 j222 312
trail t47 j111 j173 577
trail t48 j159 j183 401
trail t49 j124 j131 320
trail t50 j15 j161 1212
trail t51 j149 j197 438
trail t52 j11 j106 265
trail t53 j21 j190 513
trail t54 j187 j195 171
trail t55 j14 j215 663
trail t56 j76 j98 606
trail t57 j12 j16 317
trail t58 j53 j155 390
trail t59 j30 j57 256
trail t60 j110 j133 245
trail t61 j1 j41 716
trail t62 j47 j177 351
trail t63 j6 j128 423
trail t64 j38 j189 350
trail t65 j8 j130 887
trail t66 j168 j220 237
trail t67 j82 j121 441
trail t68 j113 j122 503
trail t69 j138 j197 208
trail t70 j16 j166 614
trail t71 j27 j54 406
trail t72 j32 j69 565
trail t73 j21 j102 652
trail t74 j192 j207 770
trail t75 j41 j170 656
trail t76 j77 j98 440
trail t77 j26 j182 701
trail t78 j31 j180 109
trail t79 j45 j174 460
trail t80 j214 j222 233
trail t81 j54 j159 337
trail t82 j99 j158 502
trail t83 j7 j192 904
trail t84 j70 j171 1139
trail t85 j9 j90 188
trail t86 j21 j70 971
trail t87 j112 j208 178
trail t88 j60 j127 500
trail t89 j145 j174 684
trail t90 j203 j223 557
trail t91 j2 j49 534
trail t92 j137 j172 89
trail t93 j100 j175 228
trail t94 j43 j194 485
trail t95 j4 j118 109
trail t96 j3 j74 473
trail t97 j133 j190 628
trail t98 j7 j207 582
trail t99 j106 j172 338
trail t100 j89 j160 119
trail t101 j111 j168 493
trail t102 j18 j48 350
trail t103 j8 j79 199
trail t104 j82 j199 180
trail t105 j22 j177 911
trail t106 j15 j211 521
trail t107 j8 j219 329
trail t108 j185 j198 1121
trail t109 j109 j201 682
trail t110 j167 j178 1148
trail t111 j25 j158 397
trail t112 j30 j197 613
trail t113 j91 j93 446
trail t114 j161 j181 75
trail t115 j12 j102 851
trail t116 j38 j71 266
trail t117 j31 j222 406
trail t118 j20 j85 226
trail t119 j154 j224 269
trail t120 j100 j223 1005
trail t121 j58 j182 924
trail t122 j129 j178 633
trail t123 j30 j212 413
trail t124 j106 j157 454
trail t125 j12 j155 1176
trail t126 j59 j120 106
trail t127 j46 j196 977
trail t128 j5 j184 228
trail t129 j14 j199 612
trail t130 j83 j121 194
trail t131 j125 j126 888
trail t132 j61 j213 710
trail t133 j30 j66 190
trail t134 j23 j126 249
trail t135 j28 j56 110
trail t136 j128 j167 485
trail t137 j2 j34 518
trail t138 j51 j73 541
trail t139 j143 j181 424
trail t140 j56 j131 99
trail t141 j68 j195 483
trail t142 j69 j99 297
trail t143 j17 j143 305
trail t144 j57 j212 320
trail t145 j89 j186 119
trail t146 j127 j164 118
trail t147 j19 j178 399
trail t148 j65 j189 442
trail t149 j34 j49 341
trail t150 j13 j110 498
trail t151 j153 j222 363
trail t152 j40 j208 454
trail t153 j27 j183 456
trail t154 j18 j112 756
trail t155 j60 j86 431
trail t156 j112 j218 485
trail t157 j102 j155 887
trail t158 j132 j224 310
trail t159 j78 j153 865
trail t160 j105 j206 162
trail t161 j126 j184 495
trail t162 j78 j94 296
trail t163 j50 j119 157
trail t164 j22 j31 349
trail t165 j13 j56 58
trail t166 j137 j157 120
trail t167 j59 j177 696
trail t168 j115 j125 407
trail t169 j36 j163 556
trail t170 j32 j95 814
trail t171 j26 j58 370
trail t172 j50 j217 835
trail t173 j160 j186 95
trail t174 j77 j216 185
trail t175 j68 j94 480
trail t176 j100 j156 179
trail t177 j5 j191 304
trail t178 j5 j29 377
trail t179 j20 j182 438
trail t180 j24 j107 410
trail t181 j92 j162 663
trail t182 j136 j223 556
trail t183 j135 j217 630
trail t184 j134 j204 702
trail t185 j16 j138 255
trail t186 j122 j170 474
trail t187 j44 j149 101
trail t188 j40 j94 481
trail t189 j66 j171 438
trail t190 j14 j52 461
trail t191 j23 j132 326
trail t192 j204 j216 272
trail t193 j106 j141 620
trail t194 j124 j190 284
trail t195 j120 j209 664
trail t196 j57 j64 586
trail t197 j10 j171 551
trail t198 j70 j84 763
trail t199 j15 j150 667
trail t200 j126 j152 490
trail t201 j103 j182 283
trail t202 j7 j54 1157
trail t203 j114 j150 462
trail t204 j81 j96 279
trail t205 j147 j152 775
trail t206 j83 j207 587
trail t207 j37 j107 1167
trail t208 j181 j186 331
trail t209 j22 j46 808
trail t210 j44 j158 448
trail t211 j68 j80 853
trail t212 j38 j104 598
trail t213 j55 j142 119
trail t214 j1 j170 651
trail t215 j11 j113 805
trail t216 j25 j121 356
trail t217 j39 j42 234
trail t218 j206 j221 663
trail t219 j22 j196 307
trail t220 j67 j190 303
trail t221 j164 j207 968
trail t222 j42 j203 615
trail t223 j35 j162 500
trail t224 j196 j214 105
trail t225 j10 j163 883
trail t226 j52 j194 254
trail t227 j67 j102 495
trail t228 j71 j97 117
trail t229 j64 j139 231
trail t230 j115 j218 546
trail t231 j93 j200 599
trail t232 j58 j59 560
trail t233 j113 j205 560
trail t234 j95 j185 169
trail t235 j124 j151 93
trail t236 j24 j177 640
trail t237 j122 j191 422
trail t238 j176 j221 514
trail t239 j91 j169 424
trail t240 j78 j159 917
trail t241 j27 j192 689
trail t242 j90 j128 455
trail t243 j113 j170 371
trail t244 j170 j205 542
trail t245 j0 j130 278
trail t246 j104 j150 353
trail t247 j148 j153 285
trail t248 j62 j75 37
trail t249 j168 j173 428
trail t250 j17 j186 223
trail t251 j86 j156 114
trail t252 j141 j172 506
trail t253 j53 j95 185
trail t254 j66 j166 171
trail t255 j99 j138 414
trail t256 j45 j145 817
trail t257 j55 j195 367
trail t258 j76 j216 151
trail t259 j75 j140 153
trail t260 j19 j51 525
trail t261 j0 j60 923
trail t262 j48 j80 88
trail t263 j166 j171 388
trail t264 j145 j220 206
trail t265 j88 j122 365
trail t266 j73 j198 293
trail t267 j149 j212 415
trail t268 j108 j223 573
trail t269 j60 j204 918
trail t270 j87 j219 337
trail t271 j11 j154 72
trail t272 j21 j67 589
trail t273 j127 j134 373
trail t274 j173 j220 549
trail t275 j146 j212 434
trail t276 j2 j14 508
trail t277 j107 j115 674
trail t278 j176 j209 406
trail t279 j3 j105 358
trail t280 j16 j197 352
trail t281 j157 j205 113
trail t282 j28 j84 421
trail t283 j63 j178 779
trail t284 j108 j136 916
trail t285 j29 j88 345
trail t286 j18 j218 527
trail t287 j69 j215 323
trail t288 j86 j100 180
trail t289 j57 j146 387
trail t290 j99 j215 437
trail t291 j24 j115 543
trail t292 j76 j77 142
trail t293 j139 j163 252
trail t294 j36 j98 609
trail t295 j111 j137 691
trail t296 j46 j120 63
trail t297 j39 j108 150
trail t298 j27 j199 687
trail t299 j99 j149 446
trail t300 j22 j24 1001
trail t301 j41 j137 554
trail t302 j24 j218 390
trail t303 j28 j131 46
trail t304 j37 j210 211
trail t305 j34 j185 989
trail t306 j114 j155 325
trail t307 j121 j192 526
trail t308 j4 j140 382
trail t309 j2 j185 1170
trail t310 j109 j216 506
trail t311 j200 j209 359
trail t312 j93 j209 702
trail t313 j26 j200 537
trail t314 j0 j204 594
trail t315 j104 j189 591
trail t316 j167 j213 326
trail t317 j61 j129 58
trail t318 j35 j179 1236
trail t319 j40 j112 450
trail t320 j43 j142 173
trail t321 j132 j152 223
trail t322 j18 j115 368
trail t323 j67 j211 171
trail t324 j97 j185 944
trail t325 j113 j191 279
trail t326 j72 j130 143
trail t327 j18 j125 355
trail t328 j29 j191 313
trail t329 j84 j151 243
trail t330 j119 j130 379
trail t331 j19 j92 488
trail t332 j74 j105 632
trail t333 j48 j184 547
trail t334 j23 j154 209
trail t335 j66 j117 267
trail t336 j72 j135 103
pass j194
