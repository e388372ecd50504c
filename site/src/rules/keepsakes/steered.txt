copy on 3C at 370.05 -356.00 is 62.40 long through 385.00 -369.95 380.85 -366.08 376.71 -362.21 372.56 -358.34 368.18 -357.15 363.44 -360.26 358.70 -363.38 353.96 -366.49 349.22 -369.61 344.48 -372.72 339.74 -375.84 335.00 -378.95
copy on 3D at 520.18 -356.00 is 98.52 long through 539.58 -373.66 533.03 -367.55 526.49 -361.44 519.86 -356.21 512.38 -361.13 504.90 -366.06 497.42 -370.98 489.94 -375.91 483.23 -381.77 480.47 -390.07 485.44 -396.90 492.73 -393.51
copy on 3E at 675.14 -356.00 is 137.74 long through 695.46 -384.17 686.30 -375.62 679.22 -365.40 674.31 -357.46 667.34 -367.85 657.71 -375.75 647.18 -382.51 635.81 -387.71 626.55 -395.85 625.18 -407.95 635.23 -413.36 644.25 -405.86
copy on 3F at 828.36 -356.00 is 207.96 long through 853.20 -390.20 839.51 -377.18 830.54 -360.63 821.47 -367.04 807.17 -378.88 790.62 -373.85 800.71 -371.94 793.66 -388.23 776.79 -396.62 766.88 -411.94 776.17 -425.64 790.80 -416.64
copy on 4F at 833.58 -468.00 is 298.96 long through 863.74 -510.16 844.47 -491.06 832.76 -467.76 817.00 -489.77 792.02 -495.72 796.00 -483.14 790.72 -506.90 766.77 -519.50 756.59 -543.20 773.65 -559.74 785.75 -540.58 769.33 -547.91
copy on 5F at 852.79 -580.00 is 386.27 long through 878.57 -653.23 873.14 -618.83 859.74 -586.45 833.93 -588.81 807.81 -612.09 797.04 -592.08 807.10 -622.95 775.59 -632.92 742.81 -638.16 762.74 -662.89 793.01 -657.51 761.02 -651.70
copy on 5E at 704.22 -580.00 is 514.91 long through 751.18 -651.07 741.81 -605.76 721.24 -572.04 683.58 -598.74 659.53 -585.70 670.43 -622.48 625.34 -627.72 580.51 -621.31 572.65 -628.20 610.92 -652.05 653.87 -662.39 623.48 -649.40
copy on 5D at 555.00 -580.00 is 838.45 long through 627.19 -710.67 601.94 -639.21 567.91 -571.64 525.25 -631.02 483.02 -664.82 509.46 -672.70 478.21 -732.27 408.08 -758.53 375.98 -752.12 431.87 -793.83 501.94 -792.58 460.02 -782.20
copy on 5C at 360.87 -580.00 is 1176.50 long through 474.38 -696.01 466.45 -590.28 413.23 -574.72 352.48 -592.09 361.79 -663.62 351.08 -662.04 328.28 -733.02 368.30 -763.15 301.16 -841.99 266.41 -864.62 367.11 -870.20 345.48 -854.07
copy on 4C at 399.38 -468.00 is 1522.01 long through 522.16 -591.55 509.07 -454.96 426.17 -498.58 414.59 -516.73 381.31 -539.03 362.33 -626.81 398.23 -690.58 285.40 -750.88 197.24 -653.30 256.80 -753.24 383.64 -780.96 384.07 -760.88
copy on 3C at 396.78 -356.00 is 1693.96 long through 527.64 -504.25 513.80 -351.92 401.01 -421.84 415.71 -413.24 346.63 -438.94 393.41 -546.27 384.39 -530.32 348.50 -652.42 217.39 -623.49 223.92 -654.72 364.62 -700.52 384.87 -679.33
copy on 1A at 48.93 -132.00 is 61.58 long through 38.00 -145.12 41.58 -140.82 45.17 -136.52 48.75 -132.22 52.87 -135.40 57.03 -139.15 61.19 -142.89 65.36 -146.64 69.52 -150.38 73.68 -154.13 77.84 -157.87 82.00 -161.62
copy on 1B at 211.74 -132.00 is 97.02 long through 184.19 -148.31 189.83 -141.53 195.48 -134.76 201.84 -136.98 210.03 -139.48 214.42 -133.34 207.85 -135.60 209.79 -143.87 216.15 -149.96 222.70 -155.86 229.26 -161.77 235.81 -167.67
copy on 1C at 365.64 -132.00 is 146.52 long through 329.38 -156.42 337.33 -145.74 342.95 -133.70 350.23 -141.57 359.65 -150.98 364.59 -140.70 363.22 -134.63 356.50 -146.09 358.97 -155.13 370.18 -162.31 380.66 -170.53 390.62 -179.38
copy on 1D at 500.29 -132.00 is 261.86 long through 473.20 -156.59 492.03 -142.15 502.60 -147.06 513.99 -159.04 521.31 -144.12 510.34 -149.47 507.59 -141.74 502.01 -141.22 495.86 -144.81 501.87 -161.35 524.78 -167.73 546.80 -176.77
copy on 1E at 660.41 -132.00 is 354.11 long through 624.86 -156.12 652.57 -140.20 658.76 -158.13 665.93 -179.57 678.42 -160.02 667.52 -159.59 663.75 -151.98 659.99 -145.64 653.10 -146.75 650.71 -174.75 674.44 -196.44 695.14 -221.08
copy on 1F at 834.36 -132.00 is 430.20 long through 773.52 -177.00 806.42 -156.57 809.82 -190.65 828.30 -188.84 813.32 -189.03 816.18 -169.88 810.29 -163.79 831.30 -133.41 808.94 -151.29 795.62 -188.01 821.08 -214.74 846.48 -244.45
copy on 1G at 984.11 -132.00 is 583.95 long through 911.41 -182.22 948.73 -153.82 964.96 -201.45 982.20 -175.41 964.72 -167.75 950.58 -185.56 966.45 -139.64 999.84 -134.79 951.70 -147.20 942.83 -197.43 976.70 -230.29 955.52 -276.80
copy on 2G at 989.16 -244.00 is 707.47 long through 915.06 -328.51 947.24 -283.05 973.54 -338.93 988.15 -301.40 966.26 -300.74 958.00 -325.65 956.56 -267.02 996.64 -244.99 947.52 -276.70 950.20 -339.52 992.45 -376.62 979.69 -438.26
copy on 3G at 938.51 -356.00 is 1449.14 long through 886.01 -482.27 934.05 -415.32 975.69 -539.44 990.33 -427.45 956.57 -464.56 946.18 -453.06 926.09 -429.89 1006.70 -369.16 938.44 -362.49 921.59 -471.50 992.17 -526.28 974.52 -632.56
copy on 3F at 810.25 -356.00 is 1730.20 long through 728.88 -531.84 783.44 -471.44 829.35 -569.16 823.04 -505.87 808.66 -459.51 791.10 -549.48 799.58 -427.04 809.84 -403.15 817.66 -402.33 756.97 -496.20 833.47 -575.97 826.30 -697.25
copy on 2F at 855.00 -244.00 is 2320.93 long through 658.52 -503.06 719.82 -462.46 765.08 -430.09 730.60 -446.40 726.07 -499.79 721.32 -331.62 788.19 -317.35 845.58 -309.59 900.56 -304.37 824.11 -314.89 802.47 -457.07 800.73 -597.64
copy on 2E at 636.91 -244.00 is 3192.10 long through 522.19 -499.22 599.66 -484.91 622.96 -371.87 584.65 -424.30 587.02 -507.25 600.39 -337.51 643.60 -325.82 698.40 -335.84 717.76 -315.57 682.87 -270.24 614.59 -466.57 654.95 -587.52
copy on 2D at 480.38 -244.00 is 3341.40 long through 370.70 -502.50 405.66 -507.56 481.38 -508.01 453.28 -540.65 434.08 -473.77 402.63 -384.59 467.76 -364.72 493.19 -329.71 543.58 -309.49 541.96 -259.05 452.02 -470.69 504.78 -591.67
copy on 2C at 367.50 -244.00 is 4181.22 long through 239.91 -482.54 224.22 -520.09 342.31 -478.90 302.71 -538.58 292.72 -485.58 242.80 -394.60 299.33 -378.85 290.06 -369.87 383.40 -304.57 406.84 -285.81 277.18 -458.84 343.49 -551.43
copy on 2B at 176.35 -244.00 is 4361.76 long through 89.86 -490.21 58.38 -522.09 188.84 -451.72 146.79 -493.01 162.02 -564.71 170.37 -355.69 198.27 -353.79 260.15 -387.27 317.21 -348.18 167.18 -330.75 262.51 -465.78 264.73 -310.07
copy on 2A at 21.24 -244.00 is 4193.59 long through -34.51 -491.41 -9.49 -506.62 89.15 -551.75 31.60 -438.81 -15.72 -336.43 -64.73 -428.08 -42.31 -366.84 -11.57 -333.16 89.59 -264.02 97.29 -308.20 122.08 -472.37 115.74 -336.64
copy on 1A at 105.00 -132.00 is 4664.84 long through -15.40 -357.34 -40.99 -408.42 92.95 -409.54 27.95 -340.55 -9.47 -236.51 -57.84 -328.35 -50.14 -259.96 -16.65 -227.96 90.18 -147.22 98.53 -215.09 65.53 -366.93 90.09 -248.67
copy on 6C at 354.00 -692.00 is 88.37 long through 350.00 -722.00 357.33 -725.30 364.65 -728.59 368.40 -732.47 362.48 -737.89 357.84 -740.05 357.20 -732.04 356.56 -724.03 355.92 -716.02 355.28 -708.02 354.64 -700.01 354.00 -692.00
copy on 5C at 354.95 -580.00 is 132.95 long through 353.31 -621.92 365.28 -623.60 374.38 -626.68 368.11 -637.01 363.40 -630.23 355.06 -636.07 353.11 -625.75 345.18 -627.35 347.62 -615.51 350.06 -603.67 352.51 -591.84 354.95 -580.00
copy on 4C at 347.96 -468.00 is 207.19 long through 345.99 -518.30 364.65 -520.92 379.87 -511.16 384.32 -509.72 374.20 -524.74 362.37 -538.67 353.50 -530.40 347.18 -523.86 336.54 -523.34 340.35 -504.89 344.16 -486.45 347.96 -468.00
copy on 4D at 540.62 -468.00 is 301.25 long through 488.90 -533.04 514.91 -526.51 538.30 -512.37 532.75 -527.51 517.99 -549.01 507.04 -542.15 493.59 -541.49 476.05 -534.70 480.88 -507.79 495.20 -484.78 518.61 -471.06 545.67 -468.29
copy on 4E at 696.40 -468.00 is 332.39 long through 639.05 -540.08 667.75 -532.86 693.67 -517.45 694.68 -535.27 685.52 -563.90 659.46 -575.41 632.58 -564.23 620.50 -540.29 630.23 -511.69 646.23 -486.41 672.11 -471.36 701.97 -468.31
copy on 2F at 822.12 -244.00 is 55.72 long through 832.00 -259.36 829.26 -255.10 826.52 -250.84 823.78 -246.58 820.32 -244.77 815.70 -246.85 811.08 -248.94 806.47 -251.02 801.85 -253.11 797.23 -255.19 792.62 -257.28 788.00 -259.36
copy on 2E at 675.69 -244.00 is 72.84 long through 685.81 -266.79 682.33 -261.16 679.32 -255.26 677.04 -249.05 674.69 -244.46 669.26 -248.25 663.69 -251.82 657.98 -255.17 652.14 -258.29 646.21 -261.23 640.21 -264.05 634.19 -266.79
copy on 2D at 528.47 -244.00 is 115.56 long through 540.62 -271.20 535.21 -262.20 531.00 -252.58 527.32 -244.82 518.66 -250.76 509.68 -256.21 500.45 -261.23 490.63 -264.69 481.80 -260.20 487.08 -255.27 487.59 -264.92 479.38 -271.20
copy on 3D at 532.59 -356.00 is 159.41 long through 546.80 -387.12 539.47 -374.63 534.30 -361.11 525.51 -360.96 513.26 -368.70 500.56 -375.66 486.85 -379.53 479.05 -369.77 490.04 -373.84 484.94 -386.03 473.47 -380.67 481.99 -372.19
copy on 4D at 533.53 -468.00 is 251.23 long through 547.46 -535.51 553.58 -513.59 554.32 -490.80 548.93 -471.65 526.64 -468.41 507.03 -479.09 492.78 -496.14 473.47 -487.83 484.98 -485.30 486.98 -503.42 467.14 -496.02 476.88 -485.91
undo from rumor 4 with 5 copies
creature on 610.71 -468.00 630.42 -468.00 650.14 -468.00 669.86 -468.00 689.58 -468.00 709.29 -468.00 is 303.57 long through 706.11 -571.99 713.25 -545.43 713.77 -517.87 701.20 -497.59 674.15 -498.89 654.58 -517.64 629.88 -526.28 611.82 -507.54 631.14 -509.09 640.95 -532.54 616.71 -529.08 626.22 -515.84
undo from rumor 4 with 5 copies
creature on 610.71 -468.00 630.42 -468.00 650.14 -468.00 669.86 -468.00 689.58 -468.00 709.29 -468.00 is 303.57 long through 706.11 -571.99 713.25 -545.43 713.77 -517.87 701.20 -497.59 674.15 -498.89 654.58 -517.64 629.88 -526.28 611.82 -507.54 631.14 -509.09 640.95 -532.54 616.71 -529.08 626.22 -515.84
undo from rumor 4 with 3 copies
creature on 470.46 -244.00 486.27 -244.00 502.09 -244.00 517.91 -244.00 533.73 -244.00 549.54 -244.00 is 115.56 long through 540.62 -293.34 535.21 -284.34 531.00 -274.73 527.32 -266.96 518.66 -272.90 509.68 -278.36 500.45 -283.37 490.63 -286.83 481.80 -282.34 487.08 -277.42 487.59 -287.06 479.38 -293.34
undo from rumor 4 with 1 copies
creature on 654.55 -244.00 668.80 -244.07 682.91 -244.00 702.54 -249.36 711.27 -244.00 741.88 -253.82 is 55.72 long through 716.05 -280.26 713.82 -275.71 711.59 -271.16 709.37 -266.61 706.14 -264.40 701.31 -265.94 696.48 -267.47 691.65 -269.01 686.83 -270.54 682.00 -272.08 677.17 -273.61 672.34 -275.15
undo from rumor 4 with 1 copies
creature on 654.55 -244.00 668.80 -244.07 682.91 -244.00 702.54 -249.36 711.27 -244.00 741.88 -253.82 is 55.72 long through 716.05 -280.26 713.82 -275.71 711.59 -271.16 709.37 -266.61 706.14 -264.40 701.31 -265.94 696.48 -267.47 691.65 -269.01 686.83 -270.54 682.00 -272.08 677.17 -273.61 672.34 -275.15
undo from rumor 4 with 1 copies
creature on 774.55 -244.00 788.73 -244.00 802.91 -244.00 817.09 -244.00 831.27 -244.00 845.45 -244.00 is 55.72 long through 832.00 -279.21 829.26 -274.95 826.52 -270.69 823.78 -266.43 820.32 -264.62 815.70 -266.70 811.08 -268.79 806.47 -270.87 801.85 -272.96 797.23 -275.04 792.62 -277.13 788.00 -279.21
undo from rumor 3 with 5 copies
creature on 609.48 -437.01 629.69 -468.00 649.90 -458.60 670.10 -468.00 690.31 -468.76 710.52 -468.00 is 332.39 long through 640.26 -560.65 668.85 -553.00 694.55 -537.20 695.82 -555.01 687.09 -583.77 661.20 -595.67 634.16 -584.89 621.72 -561.13 631.02 -532.39 646.65 -506.88 672.30 -491.44 702.12 -487.95
undo from rumor 3 with 4 copies
creature on 464.49 -468.01 482.69 -468.00 500.90 -468.00 519.10 -468.00 537.31 -468.00 555.52 -468.00 is 301.25 long through 488.98 -558.55 514.99 -552.01 538.37 -537.86 532.83 -553.00 518.08 -574.51 507.12 -567.66 493.67 -567.00 476.13 -560.21 480.95 -533.30 495.26 -510.29 518.66 -496.56 545.72 -493.78
undo from rumor 3 with 4 copies
creature on 464.49 -468.01 482.69 -468.00 500.90 -468.00 519.10 -468.00 537.31 -468.00 555.52 -468.00 is 301.25 long through 488.98 -558.55 514.99 -552.01 538.37 -537.86 532.83 -553.00 518.08 -574.51 507.12 -567.66 493.67 -567.00 476.13 -560.21 480.95 -533.30 495.26 -510.29 518.66 -496.56 545.72 -493.78
undo from rumor 3 with 2 copies
creature on 320.95 -580.00 336.57 -580.00 352.19 -580.00 367.81 -580.00 383.43 -580.00 399.05 -580.00 is 132.95 long through 353.31 -643.76 365.28 -645.44 374.38 -648.51 368.11 -658.84 363.40 -652.06 355.06 -657.90 353.11 -647.58 345.17 -649.18 347.62 -637.34 350.06 -625.51 352.50 -613.67 354.95 -601.83
undo from rumor 3 with 2 copies
creature on 320.95 -580.00 336.57 -580.00 352.19 -580.00 367.81 -580.00 383.43 -580.00 399.05 -580.00 is 132.95 long through 353.31 -643.79 365.28 -645.47 374.38 -648.55 368.11 -658.88 363.40 -652.09 355.06 -657.94 353.11 -647.62 345.18 -649.22 347.62 -637.38 350.06 -625.54 352.51 -613.71 354.95 -601.87
undo from rumor 3 with 2 copies
creature on 320.95 -580.00 336.57 -580.00 352.19 -580.00 367.81 -580.00 383.43 -580.00 399.05 -580.00 is 132.95 long through 353.31 -643.79 365.28 -645.47 374.38 -648.55 368.11 -658.88 363.40 -652.09 355.06 -657.94 353.11 -647.62 345.18 -649.22 347.62 -637.38 350.06 -625.54 352.51 -613.71 354.95 -601.87
undo from rumor 3 with 1 copies
creature on 320.95 -580.00 336.57 -580.00 352.19 -580.00 367.81 -580.00 383.43 -580.00 399.05 -580.00 is 132.95 long through 353.31 -643.79 365.28 -645.47 374.38 -648.55 368.11 -658.88 363.40 -652.09 355.06 -657.94 353.11 -647.62 345.18 -649.22 347.62 -637.38 350.06 -625.54 352.51 -613.71 354.95 -601.87
undo from rumor 3 with 1 copies
creature on 320.95 -580.00 336.57 -580.00 352.19 -580.00 367.81 -580.00 383.43 -580.00 399.05 -580.00 is 132.95 long through 353.31 -643.79 365.28 -645.47 374.38 -648.55 368.11 -658.88 363.40 -652.09 355.06 -657.94 353.11 -647.62 345.18 -649.22 347.62 -637.38 350.06 -625.54 352.51 -613.71 354.95 -601.87
undo from rumor 3 with 1 copies
creature on 323.13 -692.00 337.88 -692.00 352.63 -692.00 367.38 -692.00 382.13 -692.00 396.88 -692.00 is 88.37 long through 350.00 -742.65 357.33 -745.95 364.65 -749.24 368.40 -753.12 362.48 -758.54 357.84 -760.70 357.20 -752.69 356.56 -744.68 355.92 -736.67 355.28 -728.67 354.64 -720.66 354.00 -712.65
undo from rumor 2 with 17 copies
undo from rumor 2 with 1 copies
creature on 24.55 -132.00 38.73 -132.00 52.91 -132.00 67.09 -132.00 81.27 -132.00 95.45 -132.00 is 61.58 long through 38.00 -164.97 41.58 -160.67 45.17 -156.37 48.75 -152.07 52.87 -155.26 57.03 -159.00 61.19 -162.75 65.36 -166.49 69.52 -170.24 73.68 -173.98 77.84 -177.73 82.00 -181.47
undo from rumor 2 with 1 copies
creature on 24.55 -132.00 38.73 -132.00 52.91 -132.00 67.09 -132.00 81.27 -132.00 95.45 -132.00 is 61.58 long through 38.00 -164.97 41.58 -160.67 45.17 -156.37 48.75 -152.07 52.87 -155.26 57.03 -159.00 61.19 -162.75 65.36 -166.49 69.52 -170.24 73.68 -173.98 77.84 -177.73 82.00 -181.47
undo from rumor 1 with 11 copies
undo from rumor 1 with 1 copies
creature on 323.13 -356.00 337.88 -356.00 352.63 -356.00 367.38 -356.00 382.13 -356.00 396.88 -356.00 is 62.40 long through 385.00 -390.60 380.85 -386.73 376.71 -382.86 372.56 -378.99 368.18 -377.80 363.44 -380.91 358.70 -384.03 353.96 -387.14 349.22 -390.26 344.48 -393.37 339.74 -396.49 335.00 -399.60
undo from rumor 1 with 1 copies
creature on 323.13 -356.00 337.88 -356.00 352.63 -356.00 367.38 -356.00 382.13 -356.00 396.88 -356.00 is 62.40 long through 385.00 -390.60 380.85 -386.73 376.71 -382.86 372.56 -378.99 368.18 -377.80 363.44 -380.91 358.70 -384.03 353.96 -387.14 349.22 -390.26 344.48 -393.37 339.74 -396.49 335.00 -399.60
undo from rumor 1 with 1 copies
creature on 323.13 -356.00 337.88 -356.00 352.63 -356.00 367.38 -356.00 382.13 -356.00 396.88 -356.00 is 62.40 long through 385.00 -390.60 380.85 -386.73 376.71 -382.86 372.56 -378.99 368.18 -377.80 363.44 -380.91 358.70 -384.03 353.96 -387.14 349.22 -390.26 344.48 -393.37 339.74 -396.49 335.00 -399.60
undo from rumor 1 with 1 copies
creature on 323.13 -356.00 337.88 -356.00 352.63 -356.00 367.38 -356.00 382.13 -356.00 396.88 -356.00 is 62.40 long through 385.00 -390.60 380.85 -386.73 376.71 -382.86 372.56 -378.99 368.18 -377.80 363.44 -380.91 358.70 -384.03 353.96 -387.14 349.22 -390.26 344.48 -393.37 339.74 -396.49 335.00 -399.60
