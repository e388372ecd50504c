copy on 1A at 42.09 -132.00 is 66.69 long through 33.00 -138.01 37.39 -133.84 43.00 -132.09 48.15 -135.14 52.40 -139.46 57.10 -143.26 62.90 -143.26 67.60 -139.46 71.85 -135.14 77.00 -132.09 82.61 -133.84 87.00 -138.01
copy on 1B at 188.49 -132.00 is 111.64 long through 177.87 -139.15 185.60 -132.67 194.79 -134.99 198.50 -144.09 192.19 -150.70 190.50 -143.00 200.08 -141.71 209.08 -146.23 217.89 -141.99 225.10 -134.85 234.39 -132.67 242.13 -139.15
copy on 1C at 384.35 -132.00 is 182.91 long through 321.22 -147.87 335.27 -139.05 344.62 -141.74 343.10 -158.27 337.41 -165.35 334.50 -149.02 345.32 -149.95 358.69 -159.78 369.01 -155.06 377.77 -140.93 387.28 -135.92 398.78 -147.87
copy on 2C at 388.57 -244.00 is 355.29 long through 312.32 -274.96 338.45 -255.98 345.60 -264.98 340.45 -296.85 330.94 -308.72 323.98 -277.19 330.34 -266.37 354.16 -287.66 369.33 -298.67 379.01 -267.90 390.54 -248.56 407.68 -274.96
copy on 2D at 546.83 -244.00 is 501.88 long through 449.98 -282.73 486.82 -255.83 490.35 -280.43 481.08 -325.00 468.48 -305.12 460.00 -264.47 496.76 -290.99 520.78 -317.14 537.92 -275.85 544.45 -283.21 547.04 -244.74 570.02 -282.73
copy on 3D at 539.78 -356.00 is 607.55 long through 431.97 -399.22 476.47 -366.53 475.73 -405.82 461.69 -459.04 449.09 -406.05 463.05 -390.71 499.73 -431.10 519.32 -406.42 550.04 -402.43 536.07 -361.25 564.97 -393.26 573.42 -364.41
copy on 3C at 350.16 -356.00 is 1011.57 long through 253.87 -425.83 328.27 -371.79 343.27 -415.76 328.06 -506.40 297.42 -526.86 277.97 -437.00 313.74 -427.01 364.43 -465.04 422.40 -409.97 390.54 -414.99 420.08 -407.14 446.93 -378.32
copy on 3B at 221.55 -356.00 is 1675.21 long through 84.56 -468.33 192.18 -364.69 212.85 -453.77 162.83 -587.84 91.06 -600.98 120.16 -474.64 195.31 -460.60 252.90 -480.81 329.12 -524.82 280.93 -435.06 329.11 -516.95 362.78 -522.52
copy on 3A at 91.75 -356.00 is 1831.25 long through -47.72 -466.71 73.92 -359.30 82.09 -486.33 -16.44 -606.49 -106.56 -689.65 -6.23 -567.16 -20.67 -438.54 96.59 -529.13 180.66 -473.22 152.52 -467.28 189.84 -497.66 225.70 -519.96
copy on 2A at 105.00 -244.00 is 1601.24 long through 0.99 -346.14 102.78 -245.02 127.15 -335.66 86.99 -468.00 -38.84 -535.76 -47.26 -531.92 51.36 -429.60 45.03 -334.40 125.88 -333.13 158.58 -427.14 153.33 -324.89 183.69 -381.73
copy on 1A at 104.75 -132.00 is 1882.74 long through 24.19 -227.24 142.15 -107.92 145.01 -244.82 42.42 -355.03 -60.05 -466.59 24.19 -351.17 47.25 -220.66 90.25 -234.28 169.88 -228.29 139.18 -292.92 138.49 -176.10 163.92 -254.45
copy on 2A at 33.00 -244.00 is 112.29 long through 33.00 -244.00 43.14 -245.03 52.83 -248.16 61.35 -253.71 66.91 -262.11 64.68 -271.48 55.32 -271.48 53.09 -262.11 58.65 -253.71 67.17 -248.16 76.86 -245.03 87.00 -244.00
copy on 2B at 177.87 -244.00 is 152.24 long through 177.87 -244.00 191.58 -245.65 204.39 -250.74 214.54 -259.97 216.21 -273.06 204.33 -276.17 201.25 -263.76 209.77 -253.10 222.02 -246.79 235.54 -246.65 241.93 -257.68 231.21 -262.07
copy on 1B at 187.38 -132.00 is 220.98 long through 171.22 -147.42 189.76 -142.35 182.87 -136.38 193.78 -151.27 210.99 -161.33 218.66 -179.07 203.36 -186.37 200.75 -168.40 215.23 -154.87 234.25 -149.18 248.69 -160.57 235.61 -169.23
copy on 1C at 337.27 -132.00 is 340.35 long through 312.32 -155.23 335.08 -152.36 330.69 -137.71 329.06 -158.63 357.35 -170.98 367.10 -190.18 348.55 -204.15 339.86 -180.46 357.52 -157.21 387.98 -154.94 402.62 -172.13 385.34 -179.96
copy on 1D at 465.00 -132.00 is 604.76 long through 478.26 -170.03 513.17 -162.67 490.30 -172.31 482.61 -148.63 466.44 -140.66 459.64 -169.04 514.16 -174.74 518.12 -213.69 486.49 -194.72 511.88 -153.78 553.33 -144.57 545.01 -172.46
copy on 2D at 552.18 -244.00 is 857.29 long through 465.86 -289.15 514.54 -273.52 482.17 -282.32 460.46 -278.41 440.91 -254.75 474.90 -280.52 480.45 -287.70 527.92 -321.36 486.34 -332.03 496.80 -270.46 560.65 -250.23 552.85 -292.32
copy on 3D at 554.37 -356.00 is 1157.41 long through 446.75 -411.79 511.56 -386.38 467.51 -389.10 439.67 -402.98 407.93 -395.25 463.10 -370.54 504.82 -419.29 507.41 -496.23 476.47 -428.49 541.36 -365.17 611.63 -412.05 608.63 -369.46
copy on 3C at 405.00 -356.00 is 1806.21 long through 254.92 -433.23 319.24 -404.75 262.03 -389.04 205.56 -394.05 289.72 -365.60 307.27 -437.68 404.10 -518.56 315.96 -578.79 297.44 -452.24 410.38 -355.13 500.53 -476.21 477.75 -374.96
copy on 3B at 255.00 -356.00 is 1980.83 long through 96.65 -449.96 181.63 -395.95 90.22 -420.96 46.29 -509.06 108.22 -376.64 169.82 -425.48 241.34 -541.10 180.11 -600.63 139.27 -462.25 257.86 -350.66 366.66 -468.22 321.78 -352.35
copy on 3A at 105.00 -356.00 is 2305.62 long through -66.18 -460.87 1.51 -416.65 -87.72 -461.50 -74.31 -462.95 -79.53 -439.22 106.93 -498.88 133.05 -677.92 89.78 -675.19 -46.62 -538.44 69.09 -389.76 221.19 -459.69 167.22 -359.67
copy on 2A at 103.78 -244.00 is 2116.63 long through -26.07 -310.80 -10.22 -259.52 -121.90 -369.30 -5.62 -279.26 66.72 -300.57 113.80 -449.56 223.15 -585.13 100.09 -539.09 -30.91 -415.73 63.37 -261.78 200.26 -348.07 138.48 -239.45
copy on 3A at 62.25 -356.00 is 194.93 long through 69.73 -382.92 59.29 -373.10 50.02 -386.49 60.00 -400.00 76.98 -398.53 86.61 -384.29 83.06 -367.38 69.13 -357.08 51.77 -357.81 38.17 -368.69 33.07 -385.37 37.66 -402.24
copy on 4A at 50.90 -468.00 is 221.52 long through 91.06 -487.34 79.40 -478.81 69.47 -478.00 57.92 -487.22 42.85 -488.06 50.93 -504.11 68.66 -497.98 69.64 -478.90 53.60 -468.15 35.24 -474.58 27.91 -492.69 35.51 -510.81
copy on 4B at 235.22 -468.00 is 316.48 long through 244.12 -481.09 227.85 -474.45 216.76 -476.94 207.96 -497.48 191.68 -506.49 206.87 -527.34 223.69 -506.60 218.37 -478.98 193.80 -470.09 177.43 -492.65 177.08 -521.11 191.37 -545.48
copy on 5B at 240.40 -580.00 is 470.91 long through 252.82 -601.83 235.76 -594.36 224.58 -599.51 214.86 -621.97 193.66 -612.63 197.27 -647.02 225.59 -646.12 233.19 -610.98 212.19 -580.43 180.64 -599.62 169.56 -638.74 193.63 -674.09
copy on 6B at 219.73 -692.00 is 723.13 long through 257.35 -729.84 237.93 -726.86 231.65 -726.69 218.06 -745.31 208.71 -737.72 182.74 -765.32 213.80 -810.10 247.18 -767.53 234.87 -717.69 191.68 -706.91 170.86 -754.58 198.25 -801.98
copy on 6C at 371.85 -692.00 is 1012.42 long through 421.68 -740.85 396.80 -743.47 379.67 -727.01 399.66 -751.81 382.31 -789.49 334.61 -749.62 347.03 -818.60 406.34 -806.54 409.96 -733.38 348.57 -708.27 311.05 -767.10 344.36 -835.24
copy on 5C at 383.01 -580.00 is 1246.99 long through 408.53 -613.01 392.15 -639.92 346.48 -615.25 367.15 -649.17 376.67 -687.67 374.12 -727.38 340.57 -684.90 339.39 -774.41 401.67 -734.99 397.31 -641.63 322.34 -679.17 325.69 -772.15
copy on 4C at 391.63 -468.00 is 1705.57 long through 427.07 -512.43 414.49 -559.97 372.92 -540.03 412.46 -583.46 424.11 -611.01 370.93 -610.60 324.07 -674.11 288.99 -776.47 409.27 -695.91 416.53 -579.00 327.19 -579.95 324.81 -708.88
copy on 3C at 405.00 -356.00 is 2017.74 long through 436.10 -396.01 410.44 -433.97 329.57 -409.38 396.37 -472.52 397.84 -516.42 386.79 -558.35 333.12 -512.03 311.43 -669.25 361.26 -636.01 446.72 -503.40 322.49 -463.60 316.41 -625.94
copy on 3B at 203.48 -356.00 is 2102.27 long through 265.85 -387.99 269.26 -431.75 147.78 -382.93 258.92 -422.39 291.74 -450.91 286.97 -519.50 232.72 -503.62 170.74 -597.77 207.79 -660.28 302.16 -531.26 192.68 -449.88 164.07 -613.25
copy on 3A at 48.19 -356.00 is 1906.33 long through 105.45 -382.90 117.42 -434.66 -8.27 -390.32 90.81 -432.40 95.16 -496.00 69.95 -538.35 10.94 -512.80 35.12 -678.65 59.67 -657.40 111.01 -525.71 55.17 -420.74 22.50 -566.49
copy on 4A at 33.00 -468.00 is 90.57 long through 33.00 -468.00 36.78 -475.31 41.33 -482.16 48.49 -484.72 54.12 -478.85 58.15 -471.68 61.85 -471.68 65.88 -478.85 71.51 -484.72 78.67 -482.16 83.22 -475.31 87.00 -468.00
copy on 4B at 242.13 -468.00 is 144.25 long through 177.87 -496.82 185.25 -507.66 193.84 -517.52 204.06 -514.64 207.41 -501.99 209.24 -489.01 213.69 -487.93 221.42 -498.52 232.04 -504.96 238.25 -493.92 240.53 -481.02 242.13 -468.00
copy on 4C at 398.78 -468.00 is 226.82 long through 321.22 -502.79 332.98 -519.72 349.21 -529.28 356.63 -510.45 358.65 -490.06 347.44 -473.38 352.04 -472.28 363.27 -488.97 374.74 -505.92 390.90 -508.30 396.19 -488.46 398.78 -468.00
copy on 3C at 335.70 -356.00 is 305.72 long through 312.32 -411.85 328.31 -434.57 349.91 -440.71 354.85 -414.10 348.28 -389.15 339.50 -364.41 349.33 -362.46 369.15 -381.79 376.46 -408.09 395.04 -422.49 404.06 -396.63 407.68 -369.08
copy on 2C at 319.52 -244.00 is 431.82 long through 311.10 -314.37 330.55 -348.35 357.18 -353.17 358.80 -315.97 351.49 -286.55 330.95 -256.18 339.09 -251.72 369.57 -276.28 374.08 -312.82 392.62 -342.89 406.30 -309.58 408.90 -270.50
copy on 2D at 465.41 -244.00 is 624.12 long through 431.97 -325.84 460.06 -374.99 494.78 -363.35 476.81 -318.12 476.13 -267.18 451.80 -237.13 498.62 -268.74 514.13 -318.70 537.59 -362.37 555.22 -312.28 584.76 -305.96 557.41 -269.58
copy on 1D at 465.00 -132.00 is 1060.89 long through 407.67 -234.00 434.44 -325.63 483.37 -260.21 484.98 -180.38 479.61 -146.00 523.69 -228.98 519.48 -315.72 575.93 -248.88 576.91 -241.49 607.55 -221.68 605.23 -153.76 566.92 -135.70
copy on 1C at 405.00 -132.00 is 1830.52 long through 199.74 -258.69 259.20 -401.54 299.13 -245.10 257.14 -118.97 349.75 -203.32 299.12 -331.48 391.46 -320.82 483.14 -301.05 414.98 -219.38 442.71 -230.20 488.47 -146.52 405.00 -132.00
copy on 1B at 165.00 -132.00 is 1980.50 long through 103.30 -284.18 90.84 -333.42 181.91 -383.93 228.07 -226.64 189.47 -160.84 248.91 -293.80 275.54 -411.41 348.97 -298.21 321.16 -284.59 374.36 -263.74 381.80 -174.32 311.08 -155.93
copy on 1A at 15.00 -132.00 is 2542.93 long through -3.58 -313.66 -14.89 -342.22 73.89 -427.20 97.69 -235.31 60.79 -184.86 106.21 -343.83 135.78 -438.70 225.57 -320.51 158.90 -314.57 232.21 -308.81 230.23 -208.28 162.03 -211.44
copy on 2A at 15.00 -244.00 is 2465.06 long through 27.07 -481.56 -5.00 -486.84 95.68 -538.24 92.88 -349.30 60.20 -294.49 158.40 -456.00 134.43 -573.48 234.09 -465.68 151.32 -472.64 233.00 -485.16 236.70 -389.00 153.55 -403.50
copy on 3A at 15.00 -356.00 is 2433.96 long through 29.06 -575.12 17.80 -590.25 85.53 -585.46 43.31 -414.43 -49.34 -318.50 113.36 -462.29 77.18 -620.90 151.67 -542.11 155.96 -605.91 244.59 -567.49 197.18 -497.43 142.50 -505.10
copy on 4A at 21.72 -468.00 is 2631.28 long through 66.30 -579.79 60.10 -627.10 63.13 -673.78 105.84 -709.96 84.80 -512.06 -117.03 -442.71 98.92 -506.58 131.48 -678.27 217.27 -563.06 160.10 -544.29 148.06 -538.23 130.86 -532.92
copy on 5B at 210.00 -580.00 is 161.12 long through 210.00 -580.00 205.14 -593.71 197.03 -605.89 187.53 -617.03 188.50 -626.20 203.08 -627.63 216.92 -627.63 231.50 -626.20 232.47 -617.03 222.97 -605.89 214.86 -593.71 210.00 -580.00
copy on 4B at 221.24 -468.00 is 172.45 long through 221.24 -468.00 214.20 -481.93 204.19 -493.96 192.67 -504.59 192.23 -516.16 205.49 -524.51 219.40 -529.25 232.44 -529.26 228.28 -514.18 224.14 -499.06 221.42 -483.63 221.24 -468.00
copy on 4C at 367.11 -468.00 is 197.14 long through 367.11 -468.00 358.58 -483.65 346.37 -496.73 337.59 -509.98 352.61 -519.70 368.77 -525.17 379.79 -538.05 383.65 -536.39 376.66 -520.52 371.51 -503.36 367.72 -485.85 367.11 -468.00
copy on 4D at 477.07 -468.00 is 297.34 long through 477.07 -468.00 496.38 -482.78 482.15 -505.43 486.76 -517.05 511.34 -522.45 529.84 -541.13 542.23 -561.66 538.28 -536.26 538.69 -509.83 526.38 -486.22 503.67 -472.03 477.07 -468.00
copy on 3D at 469.67 -356.00 is 419.80 long through 469.67 -356.00 492.98 -378.63 471.54 -410.05 494.22 -416.93 526.16 -433.93 546.69 -465.97 550.71 -450.12 547.89 -413.57 532.33 -379.52 500.04 -360.01 466.95 -371.20 486.99 -390.18
copy on 2D at 476.75 -244.00 is 619.59 long through 452.99 -240.91 480.44 -276.34 450.50 -323.50 501.86 -329.43 546.12 -360.34 554.83 -346.60 559.44 -395.23 551.96 -342.23 546.32 -287.66 504.98 -250.89 452.95 -255.03 475.53 -285.40
copy on 2E at 623.49 -244.00 is 942.51 long through 598.70 -255.85 635.07 -298.59 582.72 -362.18 655.75 -342.87 710.45 -408.01 730.77 -370.92 714.71 -423.39 719.39 -401.63 716.20 -316.85 661.04 -268.08 599.03 -272.07 624.81 -307.38
copy on 3E at 616.52 -356.00 is 1562.61 long through 597.08 -394.31 628.31 -454.34 555.46 -524.94 659.58 -470.49 733.37 -590.16 774.29 -486.00 693.51 -549.29 742.69 -633.30 730.13 -495.57 690.27 -401.43 596.72 -390.08 625.14 -449.68
copy on 4E at 618.44 -468.00 is 1945.69 long through 550.11 -480.79 571.30 -565.92 539.25 -611.04 659.24 -626.35 755.76 -770.52 826.93 -611.18 701.36 -615.63 702.45 -741.87 700.70 -660.15 704.77 -497.23 556.61 -452.21 583.65 -546.99
copy on 5E at 615.00 -580.00 is 1762.94 long through 574.91 -600.61 578.64 -680.79 594.90 -684.73 686.07 -766.12 772.22 -772.99 747.84 -689.64 683.14 -777.56 670.59 -923.35 711.70 -795.97 713.91 -639.76 588.17 -562.90 602.00 -654.07
copy on 5D at 475.04 -580.00 is 1558.14 long through 462.65 -610.85 443.21 -694.55 481.65 -683.20 519.47 -810.84 582.87 -813.60 564.28 -737.87 514.65 -823.01 477.72 -945.54 529.58 -824.99 555.95 -688.10 483.56 -581.00 473.38 -668.47
copy on 5C at 381.32 -580.00 is 2038.40 long through 381.32 -580.00 294.37 -665.43 379.12 -734.17 421.96 -819.24 406.14 -728.74 336.17 -867.64 367.56 -831.04 370.74 -887.26 385.06 -940.71 366.96 -764.70 298.40 -625.69 282.17 -685.97
copy on 5B at 226.80 -580.00 is 2530.09 long through 226.80 -580.00 135.99 -658.10 236.17 -683.51 247.58 -806.47 258.33 -706.88 167.03 -840.83 231.63 -775.10 205.00 -860.95 223.17 -912.49 221.95 -732.25 128.16 -587.89 140.01 -672.76
undo from rumor 5 with 13 copies
undo from rumor 5 with 8 copies
creature on 561.71 -412.00 601.03 -358.36 640.34 -414.02 679.66 -356.00 718.97 -416.49 758.29 -356.00 is 1562.61 long through 597.95 -471.28 629.94 -530.91 558.01 -602.44 661.42 -546.66 736.74 -665.37 776.32 -560.69 696.37 -625.01 746.62 -708.38 732.29 -570.83 691.22 -477.21 597.54 -467.06 626.72 -526.30
undo from rumor 5 with 1 copies
creature on 172.18 -580.00 187.31 -580.00 202.44 -580.00 217.56 -580.00 232.69 -580.00 247.82 -580.00 is 161.12 long through 210.00 -601.18 205.14 -614.89 197.03 -627.07 187.53 -638.21 188.50 -647.39 203.08 -648.81 216.92 -648.81 231.50 -647.39 232.47 -638.21 222.97 -627.07 214.86 -614.89 210.00 -601.18
undo from rumor 4 with 13 copies
undo from rumor 4 with 6 copies
creature on 447.46 -132.00 472.47 -132.00 497.49 -132.00 522.51 -132.00 547.53 -132.00 572.54 -132.00 is 596.25 long through 429.90 -250.26 455.33 -298.01 491.67 -295.34 485.29 -246.33 481.63 -198.37 452.79 -165.68 495.36 -198.89 518.32 -243.01 540.73 -284.46 558.55 -235.89 584.07 -227.48 557.68 -191.08
undo from rumor 4 with 1 copies
creature on 22.18 -468.00 37.30 -468.00 52.44 -468.00 67.56 -468.00 82.69 -468.00 97.82 -468.00 is 90.57 long through 33.00 -489.18 36.78 -496.50 41.33 -503.34 48.49 -505.90 54.12 -500.03 58.15 -492.86 61.85 -492.86 65.88 -500.03 71.51 -505.90 78.67 -503.34 83.22 -496.50 87.00 -489.18
undo from rumor 3 with 11 copies
undo from rumor 3 with 5 copies
creature on 231.49 -692.00 250.25 -695.29 274.30 -692.00 281.56 -705.88 317.11 -692.00 310.17 -702.40 is 723.13 long through 329.92 -757.13 310.34 -755.49 304.07 -755.76 291.79 -775.27 281.94 -768.33 257.92 -797.66 291.98 -840.19 322.37 -795.43 306.66 -746.56 262.83 -738.77 245.34 -787.75 275.92 -833.16
undo from rumor 3 with 1 copies
creature on 22.18 -356.00 37.30 -356.00 52.44 -356.00 67.56 -356.00 82.69 -356.00 97.82 -356.00 is 194.93 long through 69.73 -404.10 59.29 -394.28 50.02 -407.67 60.00 -421.18 76.98 -419.71 86.61 -405.47 83.06 -388.56 69.13 -378.26 51.77 -379.00 38.17 -389.87 33.07 -406.55 37.66 -423.43
undo from rumor 2 with 11 copies
undo from rumor 2 with 3 copies
creature on 313.80 -132.00 332.28 -132.00 350.76 -132.00 369.24 -132.00 387.72 -132.00 406.20 -132.00 is 291.18 long through 315.15 -178.58 336.56 -174.79 331.04 -163.64 335.00 -182.61 358.81 -193.97 367.31 -212.87 349.79 -223.82 343.87 -201.99 360.38 -182.35 386.53 -179.00 401.27 -194.16 385.39 -202.38
undo from rumor 2 with 1 copies
creature on 22.18 -244.00 37.30 -244.00 52.44 -244.00 67.56 -244.00 82.69 -244.00 97.82 -244.00 is 112.29 long through 33.00 -265.18 43.14 -266.22 52.83 -269.35 61.35 -274.89 66.91 -283.29 64.68 -292.66 55.32 -292.66 53.09 -283.29 58.65 -274.89 67.17 -269.35 76.86 -266.22 87.00 -265.18
undo from rumor 1 with 11 copies
undo from rumor 1 with 2 copies
creature on 280.12 -141.53 275.84 -132.00 300.86 -141.06 308.05 -132.00 325.16 -133.18 340.26 -132.00 is 111.64 long through 301.89 -163.22 308.56 -155.65 317.99 -156.55 323.03 -164.99 317.79 -172.48 314.96 -165.12 324.23 -162.39 333.81 -165.50 341.88 -159.98 347.93 -151.84 356.79 -148.28 365.41 -153.51
undo from rumor 1 with 1 copies
creature on 22.18 -132.00 37.30 -132.00 52.44 -132.00 67.56 -132.00 82.69 -132.00 97.82 -132.00 is 66.69 long through 33.00 -159.19 37.39 -155.02 43.00 -153.27 48.15 -156.33 52.40 -160.64 57.10 -164.44 62.90 -164.44 67.60 -160.64 71.85 -156.33 77.00 -153.27 82.61 -155.02 87.00 -159.19
