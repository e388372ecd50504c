copy on 3C at 342.09 -356.00 is 66.69 long through 333.00 -362.01 337.39 -357.84 343.00 -356.09 348.15 -359.14 352.40 -363.46 357.10 -367.26 362.90 -367.26 367.60 -363.46 371.85 -359.14 377.00 -356.09 382.61 -357.84 387.00 -362.01
copy on 2C at 338.85 -244.00 is 117.93 long through 327.87 -259.10 333.02 -249.90 340.43 -244.30 346.98 -252.39 350.42 -262.54 355.27 -271.99 364.73 -271.99 369.56 -262.54 373.02 -252.39 379.56 -244.30 386.98 -249.90 392.13 -259.10
copy on 2D at 484.57 -244.00 is 178.68 long through 471.22 -262.18 478.73 -248.04 491.41 -248.47 497.49 -263.47 504.52 -277.92 517.87 -274.88 528.06 -262.67 538.41 -269.06 526.04 -263.97 528.60 -248.49 541.26 -248.04 548.78 -262.18
copy on 3C at 333.00 -356.00 is 112.29 long through 333.00 -356.00 343.14 -357.03 352.83 -360.16 361.35 -365.71 366.91 -374.11 364.68 -383.48 355.32 -383.48 353.09 -374.11 358.65 -365.71 367.17 -360.16 376.86 -357.03 387.00 -356.00
copy on 4C at 327.87 -468.00 is 174.49 long through 327.87 -468.00 343.55 -470.09 357.93 -476.60 367.92 -488.60 364.89 -503.25 369.71 -517.48 361.65 -516.94 354.99 -503.20 352.07 -488.60 362.07 -476.60 376.45 -470.09 392.13 -468.00
copy on 6C at 362.25 -692.00 is 194.93 long through 369.73 -718.92 359.29 -709.10 350.02 -722.49 360.00 -736.00 376.98 -734.53 386.61 -720.29 383.06 -703.38 369.13 -693.08 351.77 -693.81 338.17 -704.69 333.07 -721.37 337.66 -738.24
copy on 5C at 350.90 -580.00 is 221.52 long through 391.06 -599.34 379.40 -590.81 369.47 -590.00 357.92 -599.22 342.85 -600.06 350.93 -616.11 368.66 -609.98 369.64 -590.90 353.60 -580.15 335.24 -586.58 327.91 -604.69 335.51 -622.81
copy on 4B at 183.00 -468.00 is 90.57 long through 183.00 -468.00 186.78 -475.31 191.33 -482.16 198.49 -484.72 204.12 -478.85 208.15 -471.68 211.85 -471.68 215.88 -478.85 221.51 -484.72 228.67 -482.16 233.22 -475.31 237.00 -468.00
copy on 4C at 347.27 -468.00 is 151.28 long through 327.87 -484.60 334.36 -496.72 344.50 -504.99 354.08 -495.75 357.35 -482.88 351.02 -470.98 355.35 -471.24 362.04 -482.87 365.92 -495.74 375.50 -504.99 385.61 -496.71 392.13 -484.60
copy on 4D at 503.20 -468.00 is 224.49 long through 471.22 -481.87 477.48 -501.29 492.45 -511.72 510.68 -503.41 518.85 -485.73 505.56 -472.10 506.80 -468.09 522.74 -478.99 525.24 -499.06 520.56 -518.80 531.34 -523.51 548.78 -512.93
copy on 3D at 505.49 -356.00 is 336.37 long through 462.32 -374.41 471.71 -403.50 497.40 -412.77 521.52 -395.01 519.39 -367.18 500.10 -356.12 527.69 -365.48 533.95 -394.80 527.38 -424.41 546.21 -427.64 556.06 -401.32 532.13 -399.90
copy on 2F at 810.00 -244.00 is 161.12 long through 810.00 -244.00 805.14 -257.71 797.03 -269.89 787.53 -281.03 788.50 -290.20 803.08 -291.63 816.92 -291.63 831.50 -290.20 832.47 -281.03 822.97 -269.89 814.86 -257.71 810.00 -244.00
copy on 2E at 659.88 -244.00 is 182.72 long through 659.88 -244.00 652.97 -259.05 643.53 -272.71 632.86 -285.43 635.17 -293.15 651.77 -292.85 668.20 -292.81 684.80 -293.07 687.00 -285.37 676.29 -272.67 666.83 -259.04 659.88 -244.00
copy on 2D at 508.91 -244.00 is 250.26 long through 508.91 -244.00 499.07 -264.43 485.65 -282.78 471.46 -300.48 492.59 -301.44 515.14 -301.72 537.88 -301.78 539.56 -290.08 547.46 -274.96 533.07 -281.91 518.78 -264.41 508.91 -244.00
copy on 1D at 473.52 -132.00 is 410.96 long through 524.29 -139.99 498.02 -166.31 467.00 -187.12 491.50 -200.49 527.02 -211.27 542.95 -202.12 552.57 -196.09 535.60 -171.00 527.79 -176.66 530.07 -157.86 499.85 -158.26 473.52 -132.00
copy on 1C at 321.74 -132.00 is 588.52 long through 375.68 -140.49 335.15 -175.16 311.38 -200.03 363.07 -213.41 403.43 -224.00 404.89 -190.06 393.91 -204.12 395.68 -169.98 376.98 -185.65 381.46 -152.50 356.89 -172.27 321.74 -132.00
copy on 2C at 329.13 -244.00 is 881.39 long through 380.21 -252.04 315.36 -297.22 325.82 -312.40 400.89 -338.13 395.69 -308.35 434.29 -293.84 387.17 -306.71 413.78 -267.96 378.11 -307.97 382.33 -257.47 374.92 -293.76 329.13 -244.00
copy on 3C at 404.73 -356.00 is 1348.50 long through 373.56 -387.80 271.64 -452.55 353.95 -476.63 403.61 -476.50 420.90 -408.44 415.94 -467.28 354.77 -407.97 445.28 -395.29 363.09 -436.64 387.52 -362.89 386.12 -422.37 308.40 -377.55
copy on 3D at 550.31 -356.00 is 2076.54 long through 529.49 -392.46 371.51 -490.50 520.83 -528.37 556.84 -494.33 640.63 -420.74 555.31 -521.05 560.32 -397.59 583.78 -456.66 465.86 -396.84 598.02 -375.59 479.49 -435.30 411.53 -473.58
copy on 3E at 705.00 -356.00 is 2751.28 long through 673.52 -423.44 507.93 -517.66 742.49 -585.01 652.91 -453.27 827.66 -443.08 664.67 -543.03 707.19 -393.46 744.33 -490.12 582.00 -439.29 779.35 -343.31 647.74 -512.73 579.16 -488.33
copy on 3F at 809.30 -356.00 is 3016.91 long through 827.64 -485.54 671.29 -581.77 922.25 -673.07 800.39 -476.72 949.55 -553.86 771.45 -550.33 950.61 -433.51 819.64 -621.42 802.77 -431.42 909.09 -400.51 809.08 -590.04 729.61 -552.95
copy on 2F at 855.00 -244.00 is 3282.71 long through 778.69 -406.62 698.33 -522.57 871.83 -522.91 867.92 -373.52 819.11 -542.03 825.19 -355.82 817.14 -517.42 750.78 -345.60 786.40 -255.86 884.09 -295.47 861.13 -442.97 760.96 -398.58
copy on 1A at 42.09 -132.00 is 66.69 long through 33.00 -138.01 37.39 -133.84 43.00 -132.09 48.15 -135.14 52.40 -139.46 57.10 -143.26 62.90 -143.26 67.60 -139.46 71.85 -135.14 77.00 -132.09 82.61 -133.84 87.00 -138.01
copy on 1B at 188.49 -132.00 is 111.64 long through 177.87 -139.15 185.60 -132.67 194.79 -134.99 198.50 -144.09 192.19 -150.70 190.50 -143.00 200.08 -141.71 209.08 -146.23 217.89 -141.99 225.10 -134.85 234.39 -132.67 242.13 -139.15
undo from rumor 6 with 2 copies
creature on 199.74 -132.00 194.15 -140.62 231.95 -132.00 218.83 -132.91 262.58 -133.85 250.26 -132.00 is 111.64 long through 200.44 -162.07 207.94 -155.32 217.20 -157.31 221.24 -166.27 215.17 -173.11 213.21 -165.47 222.73 -163.83 231.89 -168.03 240.54 -163.48 247.50 -156.09 256.70 -153.58 264.66 -159.77
undo from rumor 6 with 2 copies
creature on 199.74 -132.00 194.15 -140.62 231.95 -132.00 218.83 -132.91 262.58 -133.85 250.26 -132.00 is 111.64 long through 200.44 -162.07 207.94 -155.32 217.20 -157.31 221.24 -166.27 215.17 -173.11 213.21 -165.47 222.73 -163.83 231.89 -168.03 240.54 -163.48 247.50 -156.09 256.70 -153.58 264.66 -159.77
undo from rumor 6 with 2 copies
creature on 199.74 -132.00 194.15 -140.62 231.95 -132.00 218.83 -132.91 262.58 -133.85 250.26 -132.00 is 111.64 long through 200.44 -162.07 207.94 -155.32 217.20 -157.31 221.24 -166.27 215.17 -173.11 213.21 -165.47 222.73 -163.83 231.89 -168.03 240.54 -163.48 247.50 -156.09 256.70 -153.58 264.66 -159.77
undo from rumor 6 with 2 copies
creature on 199.74 -132.00 194.15 -140.62 231.95 -132.00 218.83 -132.91 262.58 -133.85 250.26 -132.00 is 111.64 long through 200.44 -162.07 207.94 -155.32 217.20 -157.31 221.24 -166.27 215.17 -173.11 213.21 -165.47 222.73 -163.83 231.89 -168.03 240.54 -163.48 247.50 -156.09 256.70 -153.58 264.66 -159.77
undo from rumor 6 with 1 copies
creature on 22.18 -132.00 37.30 -132.00 52.44 -132.00 67.56 -132.00 82.69 -132.00 97.82 -132.00 is 66.69 long through 33.00 -159.19 37.39 -155.02 43.00 -153.27 48.15 -156.33 52.40 -160.64 57.10 -164.44 62.90 -164.44 67.60 -160.64 71.85 -156.33 77.00 -153.27 82.61 -155.02 87.00 -159.19
undo from rumor 6 with 1 copies
creature on 22.18 -132.00 37.30 -132.00 52.44 -132.00 67.56 -132.00 82.69 -132.00 97.82 -132.00 is 66.69 long through 33.00 -159.19 37.39 -155.02 43.00 -153.27 48.15 -156.33 52.40 -160.64 57.10 -164.44 62.90 -164.44 67.60 -160.64 71.85 -156.33 77.00 -153.27 82.61 -155.02 87.00 -159.19
undo from rumor 6 with 1 copies
creature on 22.18 -132.00 37.30 -132.00 52.44 -132.00 67.56 -132.00 82.69 -132.00 97.82 -132.00 is 66.69 long through 33.00 -159.19 37.39 -155.02 43.00 -153.27 48.15 -156.33 52.40 -160.64 57.10 -164.44 62.90 -164.44 67.60 -160.64 71.85 -156.33 77.00 -153.27 82.61 -155.02 87.00 -159.19
undo from rumor 6 with 1 copies
creature on 22.18 -132.00 37.30 -132.00 52.44 -132.00 67.56 -132.00 82.69 -132.00 97.82 -132.00 is 66.69 long through 33.00 -159.19 37.39 -155.02 43.00 -153.27 48.15 -156.33 52.40 -160.64 57.10 -164.44 62.90 -164.44 67.60 -160.64 71.85 -156.33 77.00 -153.27 82.61 -155.02 87.00 -159.19
undo from rumor 5 with 11 copies
undo from rumor 5 with 3 copies
creature on 466.58 -244.00 483.95 -244.00 501.32 -244.00 518.68 -244.00 536.05 -244.00 553.42 -244.00 is 250.26 long through 508.91 -268.32 499.07 -288.75 485.65 -307.09 471.46 -324.79 492.59 -325.75 515.14 -326.03 537.88 -326.10 539.56 -314.40 547.46 -299.28 533.07 -306.22 518.78 -288.73 508.91 -268.32
undo from rumor 5 with 3 copies
creature on 466.58 -244.00 483.95 -244.00 501.32 -244.00 518.68 -244.00 536.05 -244.00 553.42 -244.00 is 250.26 long through 508.91 -268.32 499.07 -288.75 485.65 -307.09 471.46 -324.79 492.59 -325.75 515.14 -326.03 537.88 -326.10 539.56 -314.40 547.46 -299.28 533.07 -306.22 518.78 -288.73 508.91 -268.32
undo from rumor 5 with 2 copies
creature on 466.58 -244.00 483.95 -244.00 501.32 -244.00 518.68 -244.00 536.05 -244.00 553.42 -244.00 is 250.26 long through 508.91 -268.32 499.07 -288.75 485.65 -307.09 471.46 -324.79 492.59 -325.75 515.14 -326.03 537.88 -326.10 539.56 -314.40 547.46 -299.28 533.07 -306.22 518.78 -288.73 508.91 -268.32
undo from rumor 5 with 2 copies
creature on 466.58 -244.00 483.95 -244.00 501.32 -244.00 518.68 -244.00 536.05 -244.00 553.42 -244.00 is 250.26 long through 508.91 -268.32 499.07 -288.75 485.65 -307.09 471.46 -324.79 492.59 -325.75 515.14 -326.03 537.88 -326.10 539.56 -314.40 547.46 -299.28 533.07 -306.22 518.78 -288.73 508.91 -268.32
undo from rumor 5 with 1 copies
creature on 772.17 -244.00 787.30 -244.00 802.43 -244.00 817.57 -244.00 832.70 -244.00 847.83 -244.00 is 161.12 long through 810.00 -265.18 805.14 -278.89 797.03 -291.07 787.53 -302.21 788.50 -311.39 803.08 -312.81 816.92 -312.81 831.50 -311.39 832.47 -302.21 822.97 -291.07 814.86 -278.89 810.00 -265.18
undo from rumor 5 with 1 copies
creature on 772.17 -244.00 787.30 -244.00 802.43 -244.00 817.57 -244.00 832.70 -244.00 847.83 -244.00 is 161.12 long through 810.00 -265.18 805.14 -278.89 797.03 -291.07 787.53 -302.21 788.50 -311.39 803.08 -312.81 816.92 -312.81 831.50 -311.39 832.47 -302.21 822.97 -291.07 814.86 -278.89 810.00 -265.18
undo from rumor 5 with 1 copies
creature on 772.17 -244.00 787.30 -244.00 802.43 -244.00 817.57 -244.00 832.70 -244.00 847.83 -244.00 is 161.12 long through 810.00 -265.18 805.14 -278.89 797.03 -291.07 787.53 -302.21 788.50 -311.39 803.08 -312.81 816.92 -312.81 831.50 -311.39 832.47 -302.21 822.97 -291.07 814.86 -278.89 810.00 -265.18
undo from rumor 4 with 4 copies
creature on 462.35 -356.00 481.41 -356.00 500.47 -356.00 519.53 -356.00 538.59 -356.00 557.65 -356.00 is 336.37 long through 462.32 -401.09 471.71 -430.19 497.40 -439.45 521.52 -421.69 519.39 -393.86 500.10 -382.81 527.69 -392.16 533.95 -421.48 527.38 -451.10 546.21 -454.32 556.06 -428.00 532.13 -426.58
undo from rumor 4 with 4 copies
creature on 462.35 -356.00 481.41 -356.00 500.47 -356.00 519.53 -356.00 538.59 -356.00 557.65 -356.00 is 336.37 long through 462.32 -401.09 471.71 -430.19 497.40 -439.45 521.52 -421.69 519.39 -393.86 500.10 -382.81 527.69 -392.16 533.95 -421.48 527.38 -451.10 546.21 -454.32 556.06 -428.00 532.13 -426.58
undo from rumor 4 with 3 copies
creature on 466.58 -372.61 483.95 -393.33 501.32 -390.12 518.68 -393.33 536.05 -393.37 553.42 -393.33 is 224.49 long through 473.36 -426.54 480.28 -445.74 495.60 -455.65 513.53 -446.72 521.09 -428.77 507.34 -415.60 508.45 -411.55 524.76 -421.90 527.93 -441.87 523.93 -461.76 534.87 -466.10 551.94 -454.93
undo from rumor 4 with 3 copies
creature on 466.58 -372.61 483.95 -393.33 501.32 -390.12 518.68 -393.33 536.05 -393.37 553.42 -393.33 is 224.49 long through 473.36 -426.54 480.28 -445.74 495.60 -455.65 513.53 -446.72 521.09 -428.77 507.34 -415.60 508.45 -411.55 524.76 -421.90 527.93 -441.87 523.93 -461.76 534.87 -466.10 551.94 -454.93
undo from rumor 4 with 2 copies
creature on 439.74 -468.00 455.78 -468.08 471.95 -468.00 482.60 -474.09 504.16 -468.00 503.84 -479.15 is 151.28 long through 450.22 -508.09 457.30 -519.87 467.83 -527.63 476.95 -517.92 479.58 -504.91 472.67 -493.34 477.00 -493.39 484.26 -504.68 488.77 -517.34 498.79 -526.11 508.49 -517.33 514.40 -504.92
undo from rumor 4 with 2 copies
creature on 439.74 -468.00 455.78 -468.08 471.95 -468.00 482.60 -474.09 504.16 -468.00 503.84 -479.15 is 151.28 long through 450.22 -508.09 457.30 -519.87 467.83 -527.63 476.95 -517.92 479.58 -504.91 472.67 -493.34 477.00 -493.39 484.26 -504.68 488.77 -517.34 498.79 -526.11 508.49 -517.33 514.40 -504.92
undo from rumor 4 with 1 copies
creature on 172.18 -468.00 187.31 -468.00 202.44 -468.00 217.56 -468.00 232.69 -468.00 247.82 -468.00 is 90.57 long through 183.00 -489.18 186.78 -496.50 191.33 -503.34 198.49 -505.90 204.12 -500.03 208.15 -492.86 211.85 -492.86 215.88 -500.03 221.51 -505.90 228.67 -503.34 233.22 -496.50 237.00 -489.18
undo from rumor 4 with 1 copies
creature on 172.18 -468.00 187.31 -468.00 202.44 -468.00 217.56 -468.00 232.69 -468.00 247.82 -468.00 is 90.57 long through 183.00 -489.18 186.78 -496.50 191.33 -503.34 198.49 -505.90 204.12 -500.03 208.15 -492.86 211.85 -492.86 215.88 -500.03 221.51 -505.90 228.67 -503.34 233.22 -496.50 237.00 -489.18
undo from rumor 3 with 2 copies
creature on 319.74 -580.00 335.84 -580.00 351.95 -580.00 368.05 -580.00 384.16 -580.00 400.26 -580.00 is 221.52 long through 391.06 -621.89 379.40 -613.35 369.47 -612.55 357.92 -621.76 342.85 -622.61 350.93 -638.66 368.66 -632.53 369.64 -613.45 353.60 -602.70 335.24 -609.13 327.91 -627.24 335.51 -645.36
undo from rumor 3 with 1 copies
creature on 322.18 -692.00 337.31 -692.00 352.44 -692.00 367.56 -692.00 382.69 -692.00 397.82 -692.00 is 194.93 long through 369.73 -740.10 359.29 -730.28 350.02 -743.67 360.00 -757.18 376.98 -755.71 386.61 -741.47 383.06 -724.56 369.13 -714.26 351.77 -715.00 338.17 -725.87 333.07 -742.55 337.66 -759.43
undo from rumor 3 with 1 copies
creature on 322.18 -692.00 337.31 -692.00 352.44 -692.00 367.56 -692.00 382.69 -692.00 397.82 -692.00 is 194.93 long through 369.73 -740.10 359.29 -730.28 350.02 -743.67 360.00 -757.18 376.98 -755.71 386.61 -741.47 383.06 -724.56 369.13 -714.26 351.77 -715.00 338.17 -725.87 333.07 -742.55 337.66 -759.43
undo from rumor 3 with 1 copies
creature on 322.18 -692.00 337.31 -692.00 352.44 -692.00 367.56 -692.00 382.69 -692.00 397.82 -692.00 is 194.93 long through 369.73 -740.10 359.29 -730.28 350.02 -743.67 360.00 -757.18 376.98 -755.71 386.61 -741.47 383.06 -724.56 369.13 -714.26 351.77 -715.00 338.17 -725.87 333.07 -742.55 337.66 -759.43
undo from rumor 3 with 1 copies
creature on 322.18 -692.00 337.31 -692.00 352.44 -692.00 367.56 -692.00 382.69 -692.00 397.82 -692.00 is 194.93 long through 369.73 -740.10 359.29 -730.28 350.02 -743.67 360.00 -757.18 376.98 -755.71 386.61 -741.47 383.06 -724.56 369.13 -714.26 351.77 -715.00 338.17 -725.87 333.07 -742.55 337.66 -759.43
undo from rumor 3 with 1 copies
creature on 322.18 -692.00 337.31 -692.00 352.44 -692.00 367.56 -692.00 382.69 -692.00 397.82 -692.00 is 194.93 long through 369.73 -740.10 359.29 -730.28 350.02 -743.67 360.00 -757.18 376.98 -755.71 386.61 -741.47 383.06 -724.56 369.13 -714.26 351.77 -715.00 338.17 -725.87 333.07 -742.55 337.66 -759.43
undo from rumor 2 with 2 copies
creature on 430.12 -477.53 425.84 -468.00 450.86 -477.06 458.05 -468.00 475.16 -469.18 490.26 -468.00 is 174.49 long through 441.58 -490.55 457.39 -490.24 472.59 -494.51 484.28 -504.86 483.50 -519.80 490.41 -533.14 482.36 -533.82 473.70 -521.25 468.61 -507.25 476.69 -493.89 489.92 -485.27 505.10 -480.84
undo from rumor 2 with 2 copies
creature on 430.12 -477.53 425.84 -468.00 450.86 -477.06 458.05 -468.00 475.16 -469.18 490.26 -468.00 is 174.49 long through 441.58 -490.55 457.39 -490.24 472.59 -494.51 484.28 -504.86 483.50 -519.80 490.41 -533.14 482.36 -533.82 473.70 -521.25 468.61 -507.25 476.69 -493.89 489.92 -485.27 505.10 -480.84
undo from rumor 2 with 1 copies
creature on 322.18 -356.00 337.31 -356.00 352.44 -356.00 367.56 -356.00 382.69 -356.00 397.82 -356.00 is 112.29 long through 333.00 -377.18 343.14 -378.22 352.83 -381.35 361.35 -386.89 366.91 -395.29 364.68 -404.66 355.32 -404.66 353.09 -395.29 358.65 -386.89 367.17 -381.35 376.86 -378.22 387.00 -377.18
undo from rumor 2 with 1 copies
creature on 322.18 -356.00 337.31 -356.00 352.44 -356.00 367.56 -356.00 382.69 -356.00 397.82 -356.00 is 112.29 long through 333.00 -377.18 343.14 -378.22 352.83 -381.35 361.35 -386.89 366.91 -395.29 364.68 -404.66 355.32 -404.66 353.09 -395.29 358.65 -386.89 367.17 -381.35 376.86 -378.22 387.00 -377.18
undo from rumor 2 with 1 copies
creature on 322.18 -356.00 337.31 -356.00 352.44 -356.00 367.56 -356.00 382.69 -356.00 397.82 -356.00 is 112.29 long through 333.00 -377.18 343.14 -378.22 352.83 -381.35 361.35 -386.89 366.91 -395.29 364.68 -404.66 355.32 -404.66 353.09 -395.29 358.65 -386.89 367.17 -381.35 376.86 -378.22 387.00 -377.18
undo from rumor 2 with 1 copies
creature on 322.18 -356.00 337.31 -356.00 352.44 -356.00 367.56 -356.00 382.69 -356.00 397.82 -356.00 is 112.29 long through 333.00 -377.18 343.14 -378.22 352.83 -381.35 361.35 -386.89 366.91 -395.29 364.68 -404.66 355.32 -404.66 353.09 -395.29 358.65 -386.89 367.17 -381.35 376.86 -378.22 387.00 -377.18
undo from rumor 2 with 1 copies
creature on 322.18 -356.00 337.31 -356.00 352.44 -356.00 367.56 -356.00 382.69 -356.00 397.82 -356.00 is 112.29 long through 333.00 -377.18 343.14 -378.22 352.83 -381.35 361.35 -386.89 366.91 -395.29 364.68 -404.66 355.32 -404.66 353.09 -395.29 358.65 -386.89 367.17 -381.35 376.86 -378.22 387.00 -377.18
undo from rumor 1 with 3 copies
creature on 504.08 -244.00 521.45 -244.00 538.82 -244.00 555.51 -244.68 573.55 -244.00 581.44 -252.68 is 178.68 long through 520.45 -287.17 527.22 -272.66 539.90 -272.43 546.75 -287.09 554.52 -301.16 567.69 -297.42 577.24 -284.71 587.90 -290.54 575.29 -286.10 577.05 -270.52 589.66 -269.41 597.91 -283.14
undo from rumor 1 with 1 copies
creature on 322.18 -356.00 337.31 -356.00 352.44 -356.00 367.56 -356.00 382.69 -356.00 397.82 -356.00 is 66.69 long through 333.00 -383.19 337.39 -379.02 343.00 -377.27 348.15 -380.33 352.40 -384.64 357.10 -388.44 362.90 -388.44 367.60 -384.64 371.85 -380.33 377.00 -377.27 382.61 -379.02 387.00 -383.19
undo from rumor 1 with 1 copies
creature on 322.18 -356.00 337.31 -356.00 352.44 -356.00 367.56 -356.00 382.69 -356.00 397.82 -356.00 is 66.69 long through 333.00 -383.19 337.39 -379.02 343.00 -377.27 348.15 -380.33 352.40 -384.64 357.10 -388.44 362.90 -388.44 367.60 -384.64 371.85 -380.33 377.00 -377.27 382.61 -379.02 387.00 -383.19
undo from rumor 1 with 1 copies
creature on 322.18 -356.00 337.31 -356.00 352.44 -356.00 367.56 -356.00 382.69 -356.00 397.82 -356.00 is 66.69 long through 333.00 -383.19 337.39 -379.02 343.00 -377.27 348.15 -380.33 352.40 -384.64 357.10 -388.44 362.90 -388.44 367.60 -384.64 371.85 -380.33 377.00 -377.27 382.61 -379.02 387.00 -383.19
undo from rumor 1 with 1 copies
creature on 322.18 -356.00 337.31 -356.00 352.44 -356.00 367.56 -356.00 382.69 -356.00 397.82 -356.00 is 66.69 long through 333.00 -383.19 337.39 -379.02 343.00 -377.27 348.15 -380.33 352.40 -384.64 357.10 -388.44 362.90 -388.44 367.60 -384.64 371.85 -380.33 377.00 -377.27 382.61 -379.02 387.00 -383.19
undo from rumor 1 with 1 copies
creature on 322.18 -356.00 337.31 -356.00 352.44 -356.00 367.56 -356.00 382.69 -356.00 397.82 -356.00 is 66.69 long through 333.00 -383.19 337.39 -379.02 343.00 -377.27 348.15 -380.33 352.40 -384.64 357.10 -388.44 362.90 -388.44 367.60 -384.64 371.85 -380.33 377.00 -377.27 382.61 -379.02 387.00 -383.19
undo from rumor 1 with 1 copies
creature on 322.18 -356.00 337.31 -356.00 352.44 -356.00 367.56 -356.00 382.69 -356.00 397.82 -356.00 is 66.69 long through 333.00 -383.19 337.39 -379.02 343.00 -377.27 348.15 -380.33 352.40 -384.64 357.10 -388.44 362.90 -388.44 367.60 -384.64 371.85 -380.33 377.00 -377.27 382.61 -379.02 387.00 -383.19
undo from rumor 1 with 1 copies
creature on 322.18 -356.00 337.31 -356.00 352.44 -356.00 367.56 -356.00 382.69 -356.00 397.82 -356.00 is 66.69 long through 333.00 -383.19 337.39 -379.02 343.00 -377.27 348.15 -380.33 352.40 -384.64 357.10 -388.44 362.90 -388.44 367.60 -384.64 371.85 -380.33 377.00 -377.27 382.61 -379.02 387.00 -383.19
