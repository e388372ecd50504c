copy on 4G at 985.00 -468.00 is 50.09 long through 935.00 -471.00 939.55 -470.73 944.09 -470.45 948.64 -470.18 953.18 -469.91 957.73 -469.64 962.27 -469.36 966.82 -469.09 971.36 -468.82 975.91 -468.55 980.45 -468.27 985.00 -468.00
copy on 3G at 989.58 -356.00 is 62.73 long through 930.42 -359.55 936.09 -360.15 941.73 -360.95 947.32 -362.08 952.78 -363.73 958.03 -365.93 962.91 -365.59 967.87 -362.79 973.10 -360.52 978.51 -358.74 984.02 -357.27 989.58 -356.00
copy on 2G at 995.46 -244.00 is 88.36 long through 924.54 -282.70 932.27 -280.51 940.10 -278.75 948.07 -277.80 956.09 -278.05 963.93 -279.73 968.05 -273.07 972.58 -266.45 977.72 -260.28 983.34 -254.55 989.31 -249.16 995.46 -244.00
copy on 1G at 983.14 -132.00 is 112.28 long through 916.80 -142.21 923.24 -150.09 931.55 -155.95 941.17 -159.26 951.33 -159.74 961.34 -157.80 964.72 -149.99 966.71 -140.14 974.45 -133.72 984.42 -132.03 994.34 -134.22 1003.20 -139.25
copy on 1F at 837.51 -132.00 is 210.25 long through 756.26 -144.67 769.23 -158.53 786.71 -165.89 805.69 -165.45 819.53 -178.19 822.21 -196.68 829.48 -181.96 824.84 -163.86 816.09 -148.22 827.86 -134.20 846.59 -132.88 863.74 -140.98
copy on 1E at 704.02 -132.00 is 339.31 long through 591.27 -206.54 615.06 -225.68 645.19 -227.19 672.32 -220.43 692.33 -243.12 698.78 -263.23 700.63 -232.60 688.98 -204.45 670.51 -181.37 675.47 -151.49 698.91 -132.84 728.73 -137.30
copy on 2E at 691.73 -244.00 is 496.67 long through 580.73 -339.30 612.39 -371.39 647.06 -362.21 682.82 -345.42 696.95 -388.30 706.71 -419.25 712.22 -374.73 701.75 -340.04 668.98 -309.50 674.02 -276.86 696.18 -246.14 739.27 -259.45
copy on 3E at 685.17 -356.00 is 805.04 long through 572.32 -480.18 610.16 -539.67 654.67 -496.34 694.81 -468.72 704.21 -541.24 714.72 -611.58 715.00 -538.85 730.98 -488.08 664.35 -458.08 656.55 -415.90 685.97 -356.90 747.68 -391.85
copy on 4E at 673.60 -468.00 is 968.42 long through 558.23 -588.30 606.98 -646.06 661.36 -576.99 687.69 -630.40 701.51 -717.35 713.88 -800.17 711.39 -712.38 749.14 -635.16 702.79 -587.54 629.11 -542.23 672.75 -482.72 735.84 -498.85
copy on 4F at 855.00 -468.00 is 1051.47 long through 702.96 -620.35 757.40 -667.64 820.51 -599.20 832.32 -693.84 847.43 -788.22 848.52 -768.35 874.00 -678.24 847.79 -622.72 768.10 -572.95 828.18 -509.91 848.48 -504.23 769.74 -523.00
copy on 4G at 1005.00 -468.00 is 1293.21 long through 859.68 -623.93 908.74 -663.85 964.99 -564.53 961.40 -681.64 975.73 -798.29 965.15 -755.19 1010.85 -655.65 972.63 -621.50 866.87 -583.89 962.32 -525.89 997.76 -509.39 911.17 -548.86
copy on 4A at 61.61 -468.00 is 73.60 long through 61.61 -468.00 61.12 -474.67 60.63 -481.35 60.14 -488.02 59.66 -494.69 59.17 -501.37 58.68 -508.04 58.59 -509.29 59.08 -502.61 59.56 -495.94 60.05 -489.27 60.54 -482.60
copy on 4B at 211.65 -468.00 is 86.81 long through 211.65 -468.00 210.07 -475.73 208.77 -483.52 207.97 -491.36 207.79 -499.25 208.22 -507.13 209.07 -514.98 210.29 -516.49 211.62 -508.71 212.20 -500.85 211.87 -492.97 210.98 -485.13
copy on 3B at 223.08 -356.00 is 147.86 long through 231.71 -356.95 218.34 -356.17 205.37 -359.44 194.56 -367.27 188.63 -379.14 190.60 -392.17 197.77 -403.44 197.80 -416.64 201.55 -405.15 198.09 -392.38 194.29 -379.69 198.44 -367.12
copy on 2B at 225.84 -244.00 is 205.65 long through 236.14 -245.13 217.54 -244.45 199.99 -250.50 187.12 -263.74 184.49 -281.84 193.86 -297.80 195.64 -315.96 199.86 -301.50 193.67 -284.12 191.42 -266.05 206.18 -258.37 206.18 -272.63
copy on 2C at 370.93 -244.00 is 275.66 long through 389.34 -245.85 364.41 -244.17 342.08 -254.28 330.71 -275.93 343.70 -295.41 350.65 -318.10 349.89 -326.37 355.53 -302.23 341.22 -282.51 339.10 -259.03 360.47 -254.30 358.63 -274.04
copy on 1C at 360.60 -132.00 is 389.19 long through 394.93 -141.61 361.12 -132.29 335.84 -153.99 326.98 -182.10 354.42 -197.92 352.15 -225.64 352.70 -228.41 366.10 -198.72 338.06 -177.21 342.83 -150.01 367.28 -149.78 362.49 -171.40
copy on 1B at 209.55 -132.00 is 569.08 long through 255.07 -145.09 207.56 -135.33 169.92 -166.37 178.14 -206.75 207.71 -234.22 195.64 -270.53 218.97 -224.69 178.69 -210.38 191.24 -207.03 183.23 -167.56 213.17 -154.36 213.18 -183.55
copy on 1A at 41.01 -132.00 is 940.19 long through 117.17 -155.64 54.71 -153.38 17.06 -203.25 66.09 -226.66 59.37 -281.47 56.52 -289.45 96.25 -221.23 20.43 -223.53 56.35 -241.20 26.24 -180.59 65.39 -154.26 73.08 -196.12
copy on 2A at 49.76 -244.00 is 1250.32 long through 106.06 -267.22 13.15 -276.31 7.67 -344.23 119.13 -362.69 64.95 -458.53 57.77 -476.68 117.27 -380.21 78.28 -311.72 -9.87 -363.72 19.82 -329.97 27.17 -248.03 55.85 -313.32
copy on 3A at 29.30 -356.00 is 1537.21 long through 120.40 -380.17 3.40 -395.01 51.21 -465.91 109.78 -526.79 45.45 -650.37 6.82 -690.82 82.48 -576.54 153.85 -460.36 26.03 -440.36 45.46 -478.35 25.23 -365.01 66.58 -429.59
copy on 4A at 105.00 -468.00 is 1962.58 long through 16.13 -481.64 -82.82 -563.92 56.53 -572.71 35.70 -740.76 19.96 -793.93 -27.07 -800.44 -44.09 -767.97 74.30 -705.04 182.79 -587.57 35.45 -580.78 78.73 -505.90 120.24 -547.50
copy on 6D at 485.00 -692.00 is 50.04 long through 485.00 -692.00 489.55 -692.15 494.09 -692.30 498.64 -692.45 503.19 -692.60 507.74 -692.75 512.28 -692.90 516.83 -692.98 521.37 -692.73 525.91 -692.49 530.46 -692.24 535.00 -692.00
copy on 5D at 480.42 -580.00 is 64.95 long through 480.42 -580.00 485.69 -582.65 490.97 -585.29 496.25 -587.94 501.53 -590.58 506.81 -593.23 512.08 -595.88 517.40 -598.45 522.94 -600.47 528.49 -602.49 534.04 -604.52 539.58 -606.54
copy on 4D at 492.81 -468.00 is 84.03 long through 474.54 -476.10 480.60 -471.48 487.66 -468.64 495.24 -468.13 502.46 -470.43 508.05 -475.54 511.92 -482.10 518.03 -486.50 525.52 -487.78 533.01 -486.46 539.77 -482.96 545.46 -477.89
copy on 4C at 339.09 -468.00 is 156.45 long through 316.80 -477.86 328.61 -470.09 342.55 -468.21 355.16 -474.22 359.63 -486.39 350.53 -496.97 341.56 -499.47 354.76 -504.15 367.48 -498.60 378.37 -492.08 392.05 -488.74 403.20 -480.05
copy on 3C at 333.39 -356.00 is 241.72 long through 306.26 -368.25 325.01 -357.22 346.49 -358.61 357.81 -369.57 339.29 -379.62 328.82 -398.56 326.19 -411.78 347.37 -416.58 367.20 -408.29 376.79 -388.87 395.95 -383.51 413.74 -370.97
copy on 3B at 244.67 -356.00 is 390.75 long through 153.95 -424.36 183.65 -405.83 218.00 -410.48 220.66 -430.71 196.99 -456.75 175.15 -472.79 203.71 -492.51 237.20 -484.76 253.84 -454.36 264.63 -421.58 262.27 -386.59 244.67 -356.00
copy on 4B at 227.42 -468.00 is 443.20 long through 158.65 -581.24 181.97 -549.04 220.19 -545.72 219.43 -574.98 202.95 -610.85 193.87 -639.09 230.72 -648.53 255.69 -618.58 258.06 -578.69 261.15 -539.15 250.89 -500.46 227.42 -468.00
copy on 5B at 221.48 -580.00 is 724.57 long through 133.67 -724.59 162.65 -665.63 216.41 -676.29 224.97 -702.19 186.80 -755.74 156.69 -792.55 207.00 -832.21 256.05 -801.09 265.88 -749.05 274.34 -684.94 261.67 -632.15 221.48 -580.00
copy on 6B at 165.00 -692.00 is 1229.04 long through 130.15 -788.04 155.44 -683.43 246.72 -722.40 272.51 -739.67 197.57 -821.69 97.30 -867.26 193.55 -905.14 239.95 -908.14 305.63 -870.39 277.56 -764.31 310.97 -694.69 231.57 -621.04
copy on 6C at 331.29 -692.00 is 1480.94 long through 268.32 -779.03 299.96 -668.81 422.92 -705.46 391.85 -760.57 433.35 -798.80 318.17 -830.80 270.45 -869.88 360.57 -956.96 453.82 -891.93 425.74 -783.27 476.54 -682.88 377.11 -599.87
copy on 6D at 465.00 -692.00 is 1960.68 long through 446.15 -754.52 480.04 -642.05 650.34 -667.53 533.91 -761.41 584.63 -761.45 456.61 -809.56 473.79 -837.49 534.35 -945.59 610.93 -861.22 589.69 -774.44 669.18 -673.22 547.22 -588.08
copy on 1G at 954.34 -132.00 is 78.72 long through 938.00 -159.10 941.68 -152.96 945.36 -146.82 949.05 -140.69 952.73 -134.55 956.72 -135.26 960.93 -141.04 965.14 -146.82 969.36 -152.61 973.57 -158.39 977.79 -164.18 982.00 -169.96
copy on 2G at 963.37 -244.00 is 83.98 long through 944.47 -268.39 949.13 -262.34 953.79 -256.30 958.45 -250.25 963.10 -244.20 965.01 -250.93 966.76 -258.36 968.51 -265.79 970.27 -273.22 972.02 -280.65 973.77 -288.08 975.53 -295.51
copy on 3G at 964.62 -356.00 is 100.99 long through 943.21 -387.58 948.76 -380.26 954.13 -372.82 959.17 -365.15 963.88 -357.27 965.84 -362.93 967.30 -372.00 968.93 -381.03 970.71 -390.04 972.65 -399.01 974.70 -407.96 976.79 -416.90
copy on 3F at 809.11 -356.00 is 155.82 long through 783.39 -393.88 791.94 -382.58 800.01 -370.94 807.41 -358.87 810.84 -365.75 813.15 -379.72 815.82 -393.64 818.92 -407.45 828.01 -417.59 835.38 -410.59 824.02 -415.27 823.78 -429.15
copy on 3E at 656.74 -356.00 is 233.75 long through 627.02 -408.60 639.95 -391.73 650.15 -373.17 656.77 -358.23 656.62 -379.47 659.39 -400.51 661.39 -421.61 670.70 -439.36 690.12 -435.89 686.11 -418.14 668.36 -424.87 669.50 -445.69
copy on 2E at 653.78 -244.00 is 320.27 long through 619.33 -310.65 635.41 -286.38 647.62 -259.98 653.68 -254.27 653.14 -283.38 653.79 -312.48 650.81 -341.33 677.11 -351.96 692.70 -335.19 683.68 -322.11 662.91 -322.30 665.83 -351.26
copy on 2D at 501.84 -244.00 is 479.97 long through 457.55 -329.60 481.20 -292.96 498.43 -252.90 501.26 -275.59 482.56 -311.14 490.40 -298.46 501.57 -338.58 510.92 -370.80 541.52 -376.37 552.52 -347.81 513.46 -338.55 517.53 -381.98
copy on 2C at 350.70 -244.00 is 755.84 long through 299.25 -358.75 333.87 -299.83 350.79 -251.56 350.44 -320.21 302.78 -350.94 325.74 -309.78 346.09 -365.58 346.30 -409.42 390.58 -417.83 417.80 -371.28 351.21 -354.72 359.80 -411.63
copy on 1C at 355.78 -132.00 is 1237.99 long through 287.94 -291.75 335.98 -190.43 350.72 -179.95 352.32 -283.64 275.09 -267.07 319.15 -223.96 343.00 -297.33 333.94 -360.13 401.46 -376.87 450.54 -301.21 341.87 -275.63 360.35 -354.98
copy on 1D at 478.70 -132.00 is 2219.83 long through 418.02 -451.58 450.21 -253.20 490.84 -362.18 410.79 -436.43 418.59 -364.16 437.90 -229.06 449.89 -157.88 511.68 -244.00 482.71 -352.35 593.90 -339.24 538.06 -256.99 499.55 -344.69
copy on 1E at 615.00 -132.00 is 2081.63 long through 626.71 -469.22 614.96 -280.75 646.82 -327.33 640.73 -482.90 612.16 -354.34 591.33 -260.01 577.66 -175.26 662.54 -214.57 642.97 -346.95 727.07 -324.03 675.26 -236.84 666.88 -338.09
copy on 1F at 777.02 -132.00 is 2369.13 long through 790.56 -480.42 775.41 -266.05 718.50 -152.46 813.96 -340.67 786.42 -470.33 763.83 -369.37 757.33 -266.69 795.23 -161.05 775.76 -334.81 878.99 -373.10 860.66 -250.57 831.68 -346.19
copy on 1G at 940.53 -132.00 is 2468.94 long through 869.73 -472.74 904.13 -284.77 875.02 -162.62 973.44 -352.95 876.85 -467.53 917.83 -366.12 868.89 -262.06 935.89 -160.75 919.53 -341.48 1006.74 -373.16 990.34 -237.96 972.27 -322.51
copy on 6B at 211.27 -692.00 is 152.82 long through 182.00 -718.83 195.58 -721.74 208.22 -721.45 218.05 -711.63 224.17 -702.03 213.20 -693.51 208.62 -702.36 205.79 -715.96 202.96 -729.56 212.46 -728.07 225.23 -722.60 238.00 -717.13
copy on 6C at 361.85 -692.00 is 213.65 long through 326.59 -723.73 345.58 -727.80 361.97 -722.87 379.00 -722.09 370.26 -719.48 377.30 -704.04 361.98 -692.10 357.30 -709.16 353.34 -728.17 357.71 -737.01 375.56 -729.36 393.41 -721.71
copy on 5C at 362.72 -580.00 is 287.96 long through 319.52 -612.83 342.60 -625.19 366.51 -622.25 362.91 -616.99 377.03 -621.25 379.42 -602.22 378.77 -604.17 374.56 -584.75 363.54 -593.20 365.51 -619.30 380.21 -615.88 400.48 -599.31
copy on 5D at 504.39 -580.00 is 487.48 long through 460.02 -667.06 500.44 -672.67 529.27 -667.71 522.21 -640.92 529.56 -645.06 541.83 -608.68 530.98 -604.36 509.57 -580.61 512.63 -616.08 524.25 -658.85 541.53 -634.53 559.98 -594.25
copy on 5E at 656.88 -580.00 is 631.07 long through 603.08 -678.74 653.05 -679.34 672.32 -683.26 691.55 -643.57 681.04 -626.47 687.74 -622.19 667.89 -581.32 662.72 -619.58 675.89 -675.14 670.38 -699.67 693.02 -647.99 716.92 -595.83
copy on 5F at 817.40 -580.00 is 913.55 long through 727.00 -606.45 768.09 -675.74 826.06 -692.88 852.11 -654.47 856.12 -639.81 860.46 -619.66 812.53 -581.11 843.50 -655.24 782.35 -693.61 782.47 -697.25 857.10 -670.55 893.00 -597.45
copy on 4F at 793.88 -468.00 is 1066.03 long through 695.73 -497.25 746.52 -574.73 792.70 -595.87 847.96 -542.89 837.01 -509.14 825.07 -486.65 797.21 -505.57 802.28 -586.50 720.73 -578.29 810.79 -588.37 870.10 -514.12 907.58 -528.31
copy on 4E at 643.52 -468.00 is 1619.13 long through 496.22 -508.85 577.76 -622.11 635.61 -665.12 701.11 -579.06 698.63 -579.00 743.58 -546.96 644.76 -467.90 678.45 -593.79 559.24 -638.55 642.64 -648.55 740.52 -544.56 801.63 -553.63
copy on 4D at 510.01 -468.00 is 1610.67 long through 331.37 -602.71 453.38 -651.10 477.14 -691.17 566.38 -611.21 535.51 -582.61 581.19 -584.92 524.26 -471.79 506.39 -586.07 436.97 -696.69 517.05 -656.13 619.38 -551.49 667.88 -559.92
copy on 4C at 373.41 -468.00 is 1744.07 long through 209.84 -594.04 344.94 -633.69 353.69 -634.42 406.34 -640.67 463.29 -544.40 413.89 -480.55 372.92 -574.80 293.04 -692.08 203.56 -702.14 351.43 -674.37 463.05 -562.09 523.80 -554.12
copy on 4B at 206.50 -468.00 is 1897.20 long through 83.53 -682.35 225.07 -677.21 217.62 -659.80 246.65 -651.32 285.97 -538.14 220.93 -468.45 214.44 -599.12 185.23 -758.94 119.10 -818.18 233.26 -700.27 290.39 -537.59 334.51 -517.32
copy on 5B at 252.07 -580.00 is 2375.74 long through 118.24 -786.59 251.09 -754.24 220.73 -768.60 300.39 -763.51 253.49 -663.31 248.29 -712.18 180.56 -599.95 253.03 -791.54 130.69 -886.83 207.67 -875.25 286.34 -674.69 331.68 -646.24
copy on 6B at 246.14 -692.00 is 2865.10 long through 158.40 -798.05 280.42 -762.90 227.02 -791.50 328.95 -784.17 216.37 -706.38 325.41 -732.15 264.44 -590.55 246.70 -732.48 215.89 -928.13 158.20 -931.62 271.37 -761.24 320.25 -691.62
copy on 5F at 809.37 -580.00 is 1281.63 long through 796.24 -600.09 819.40 -602.05 828.31 -606.19 814.49 -589.86 798.10 -599.37 794.65 -592.71 798.84 -597.93 793.09 -587.54 819.32 -588.07 818.97 -599.17 796.70 -605.73 807.63 -588.70
copy on 4F at 811.94 -468.00 is 1126.06 long through 808.05 -484.92 824.98 -484.82 826.64 -488.94 824.28 -489.03 807.01 -471.95 806.37 -489.02 813.23 -491.72 815.95 -485.21 841.23 -494.73 831.50 -479.85 807.26 -506.84 776.59 -516.71
copy on 3F at 813.15 -356.00 is 1363.36 long through 807.66 -376.60 824.66 -376.39 824.72 -380.74 822.68 -378.80 817.28 -365.68 815.68 -389.38 820.82 -396.55 829.86 -385.14 841.60 -373.93 820.30 -355.21 830.11 -397.37 769.52 -415.14
copy on 3E at 656.92 -356.00 is 2211.47 long through 648.91 -393.64 654.58 -392.76 655.51 -397.37 660.18 -393.39 661.79 -375.80 655.62 -412.70 659.88 -417.69 665.54 -400.69 697.51 -400.60 666.19 -362.51 675.44 -425.49 610.02 -432.95
copy on 3D at 508.22 -356.00 is 2266.02 long through 512.68 -391.90 508.12 -390.33 504.36 -400.93 545.59 -413.56 562.85 -390.61 557.16 -440.34 528.04 -415.07 540.79 -403.10 556.22 -398.54 509.09 -404.78 508.11 -391.95 563.80 -357.73
copy on 3C at 315.00 -356.00 is 2978.17 long through 364.82 -413.25 349.92 -407.70 308.78 -450.27 421.93 -477.67 360.31 -377.40 365.71 -433.66 340.07 -378.48 313.33 -368.54 437.68 -426.89 350.53 -407.85 370.81 -412.22 438.49 -364.00
copy on 3B at 255.00 -356.00 is 4518.87 long through 210.45 -426.98 174.35 -430.50 142.58 -486.75 280.36 -529.20 189.94 -398.58 233.89 -473.21 186.33 -421.81 124.08 -443.65 299.31 -460.65 206.42 -465.11 139.81 -466.66 255.00 -356.00
copy on 4B at 221.32 -468.00 is 5481.51 long through 198.73 -588.35 148.25 -624.04 153.74 -737.29 286.62 -699.18 170.53 -556.58 264.74 -686.06 228.35 -643.50 145.88 -608.71 280.20 -559.63 208.14 -703.92 131.92 -717.38 221.32 -468.00
copy on 5B at 216.03 -580.00 is 7396.32 long through 193.49 -700.08 118.00 -766.81 150.54 -861.04 302.64 -815.05 185.02 -646.16 262.21 -782.95 218.89 -743.30 128.22 -739.52 297.20 -718.58 218.16 -748.43 139.59 -782.08 216.03 -580.00
copy on 5C at 333.69 -580.00 is 5944.63 long through 310.74 -634.36 248.52 -663.15 303.93 -741.59 331.54 -677.00 334.15 -596.95 306.00 -598.97 250.98 -658.05 343.19 -570.28 439.81 -683.17 365.76 -757.94 377.82 -770.38 423.92 -656.76
copy on 5D at 498.37 -580.00 is 5331.53 long through 496.72 -646.30 446.45 -652.60 483.56 -731.16 498.71 -673.15 492.33 -610.55 460.81 -638.67 417.98 -706.49 544.77 -635.30 583.92 -724.59 503.80 -773.03 520.27 -802.19 576.97 -694.98
copy on 5E at 657.12 -580.00 is 4184.55 long through 649.01 -622.52 613.77 -609.53 665.49 -662.84 613.57 -655.67 625.32 -638.63 654.96 -628.38 634.47 -609.80 687.34 -599.79 726.21 -695.78 684.74 -797.97 645.61 -920.21 710.40 -659.76
copy on 5F at 765.00 -580.00 is 5282.08 long through 760.93 -647.11 716.89 -617.55 752.36 -703.78 716.07 -659.13 735.47 -653.22 753.18 -681.36 767.94 -638.74 805.92 -639.94 808.86 -774.70 802.56 -769.12 920.70 -938.45 812.26 -711.15
copy on 6C at 385.00 -692.00 is 50.08 long through 385.00 -692.00 380.46 -692.34 375.92 -692.69 371.38 -692.87 366.84 -692.56 362.30 -692.25 357.75 -692.18 353.20 -692.36 348.66 -692.54 344.10 -692.61 339.55 -692.64 335.00 -692.67
copy on 6B at 210.05 -692.00 is 63.63 long through 239.58 -699.33 233.86 -698.48 228.19 -698.66 223.42 -699.14 218.64 -695.93 213.25 -693.85 208.26 -692.95 202.91 -695.09 197.32 -696.57 191.69 -697.59 186.05 -698.83 180.42 -700.12
copy on 5B at 210.95 -580.00 is 91.85 long through 245.46 -595.69 237.12 -595.81 229.90 -599.70 225.19 -601.45 221.20 -594.14 215.77 -587.80 211.32 -580.76 205.43 -584.66 198.26 -588.91 190.66 -592.30 182.61 -594.49 174.54 -596.64
copy on 4B at 217.22 -468.00 is 134.93 long through 253.20 -514.39 241.87 -509.79 230.82 -514.43 226.33 -511.78 224.62 -499.64 221.16 -487.88 218.27 -475.97 214.03 -469.97 203.16 -475.55 191.26 -478.49 179.04 -478.07 166.80 -477.47
copy on 3B at 218.12 -356.00 is 179.41 long through 263.74 -389.71 249.48 -397.54 234.69 -404.35 223.16 -407.57 216.12 -393.03 216.97 -377.00 219.50 -361.00 208.57 -359.03 192.41 -361.04 177.34 -367.19 164.82 -377.44 156.26 -391.27
copy on 3C at 368.77 -356.00 is 287.47 long through 428.73 -422.46 405.57 -434.35 383.66 -448.03 371.41 -431.14 388.69 -411.75 396.10 -386.98 389.14 -362.52 364.61 -356.21 339.95 -364.08 322.40 -383.01 305.71 -402.82 291.27 -424.45
copy on 3D at 516.52 -356.00 is 494.70 long through 601.35 -452.76 561.23 -472.72 526.42 -486.79 532.18 -450.49 552.67 -411.32 545.90 -368.03 504.46 -356.59 463.62 -373.85 438.56 -410.71 419.39 -451.09 438.83 -486.85 466.59 -462.60
copy on 4D at 471.47 -468.00 is 835.61 long through 638.31 -550.22 592.70 -610.27 547.27 -645.64 513.47 -600.57 533.02 -527.32 491.43 -472.08 419.30 -483.24 383.10 -547.56 390.47 -622.51 432.74 -684.46 500.98 -702.84 452.73 -647.57
copy on 5D at 480.54 -580.00 is 1016.23 long through 634.20 -765.62 569.92 -830.92 510.91 -846.28 512.83 -766.56 546.63 -680.79 517.75 -597.46 434.94 -598.02 394.34 -679.43 386.36 -771.17 407.57 -860.56 466.38 -905.47 436.02 -818.84
copy on 6D at 555.00 -692.00 is 1130.23 long through 611.97 -787.85 552.16 -871.15 498.92 -868.72 491.94 -804.09 543.11 -715.01 513.12 -644.50 439.38 -610.08 397.87 -704.04 368.75 -792.16 418.66 -881.92 463.87 -933.79 432.82 -835.96
copy on 6C at 405.00 -692.00 is 1324.35 long through 465.74 -784.81 399.74 -884.49 319.04 -864.32 372.82 -764.97 429.95 -796.45 400.40 -701.01 344.18 -621.68 271.64 -641.40 219.94 -749.94 253.64 -852.88 315.43 -949.23 282.77 -833.94
copy on 4A at 60.33 -468.00 is 50.13 long through 60.55 -518.07 60.54 -513.51 60.53 -508.96 60.52 -504.40 60.42 -499.84 60.13 -495.30 59.84 -490.75 59.54 -486.20 59.61 -481.65 59.85 -477.10 60.09 -472.55 60.33 -468.00
copy on 3A at 50.42 -356.00 is 96.09 long through 50.68 -415.26 52.22 -406.66 55.84 -400.20 64.42 -400.93 69.41 -406.45 68.65 -397.83 62.77 -391.72 54.21 -390.30 53.26 -382.04 52.30 -373.37 51.51 -364.67 50.42 -356.00
copy on 2A at 41.91 -244.00 is 148.15 long through 42.23 -315.03 43.21 -301.75 50.36 -306.11 63.49 -307.64 76.23 -310.75 77.25 -297.87 70.53 -286.43 58.18 -281.98 45.83 -284.19 44.79 -270.77 43.56 -257.37 41.91 -244.00
copy on 1A at 37.81 -132.00 is 252.30 long through 38.17 -213.50 36.80 -191.67 39.28 -197.73 57.47 -207.56 77.38 -212.57 86.30 -206.00 79.98 -184.06 62.66 -170.85 43.31 -182.04 38.48 -177.53 40.36 -154.77 37.81 -132.00
copy on 1B at 190.01 -132.00 is 362.92 long through 190.45 -233.42 186.42 -202.46 196.74 -221.33 227.54 -223.32 250.82 -234.61 244.94 -202.37 222.58 -180.34 194.78 -196.18 192.36 -181.38 185.76 -150.42 177.69 -159.15 190.01 -132.00
copy on 1C at 335.48 -132.00 is 605.91 long through 336.05 -261.88 326.10 -208.73 340.97 -249.94 383.63 -254.50 420.44 -258.11 398.77 -207.50 364.53 -197.21 323.15 -233.54 341.17 -182.32 318.56 -154.30 324.04 -168.18 335.48 -132.00
copy on 2C at 335.81 -244.00 is 991.20 long through 336.41 -379.54 320.50 -296.34 332.11 -385.10 403.53 -380.36 432.35 -375.86 402.21 -291.45 350.49 -320.44 312.55 -362.46 355.43 -283.24 307.00 -255.84 313.52 -285.62 335.81 -244.00
copy on 3C at 405.00 -356.00 is 1201.43 long through 320.02 -488.78 308.20 -415.30 318.55 -523.81 417.85 -506.79 471.70 -514.20 428.07 -414.76 376.21 -382.91 307.30 -467.61 335.66 -404.65 263.65 -377.93 289.55 -420.68 319.48 -365.89
copy on 4C at 405.00 -468.00 is 1795.43 long through 302.24 -634.69 289.99 -559.30 336.87 -673.00 478.71 -696.60 461.63 -595.16 403.97 -468.90 297.46 -592.24 274.52 -729.33 293.87 -579.72 269.86 -487.75 242.88 -538.86 301.53 -474.10
copy on 4B at 202.09 -468.00 is 1957.26 long through 162.40 -657.01 173.44 -544.45 154.39 -718.64 285.23 -784.26 302.81 -688.11 305.49 -510.36 180.12 -594.59 118.75 -754.26 150.72 -614.80 189.13 -480.34 141.22 -525.97 202.09 -468.00
copy on 4A at 81.99 -468.00 is 2739.97 long through -4.90 -694.18 -24.09 -615.54 91.13 -721.23 184.98 -732.14 100.16 -498.59 -22.55 -648.14 -40.97 -773.21 -69.53 -770.08 -98.04 -757.61 74.66 -585.43 -8.47 -507.30 95.50 -510.29
copy on 3A at 57.91 -356.00 is 50.17 long through 62.09 -405.86 61.47 -401.34 60.85 -396.82 60.23 -392.30 59.85 -387.77 59.95 -383.21 60.06 -378.65 60.16 -374.09 59.77 -369.56 59.15 -365.04 58.53 -360.52 57.91 -356.00
copy on 2A at 50.70 -244.00 is 76.71 long through 55.65 -302.99 55.97 -296.02 56.11 -289.05 56.13 -282.09 60.22 -278.50 65.48 -273.97 68.75 -267.88 69.00 -260.97 66.10 -254.70 60.78 -250.29 54.22 -248.17 50.70 -244.00
copy on 2B at 201.40 -244.00 is 94.27 long through 205.99 -314.67 206.35 -306.10 206.42 -297.54 208.68 -290.94 215.54 -286.10 219.29 -278.51 218.37 -270.12 213.07 -263.51 206.54 -257.97 202.14 -250.75 202.32 -244.11 205.87 -250.88
copy on 2C at 344.88 -244.00 is 150.87 long through 356.48 -330.07 357.03 -316.39 352.29 -303.57 358.60 -304.02 371.18 -299.85 375.99 -287.32 370.70 -275.19 357.86 -270.57 348.67 -261.10 345.39 -247.82 353.00 -247.70 356.35 -259.92
copy on 3C at 336.71 -356.00 is 244.79 long through 351.56 -462.91 342.33 -445.10 333.32 -439.53 351.92 -451.14 373.48 -448.47 387.69 -431.99 388.16 -410.22 373.32 -394.39 351.97 -388.39 340.09 -370.78 342.91 -357.58 351.40 -375.68
copy on 3D at 484.57 -356.00 is 330.97 long through 502.30 -492.76 488.06 -469.70 487.43 -471.48 515.50 -479.92 540.30 -464.58 546.06 -435.85 527.80 -413.28 499.35 -404.16 487.61 -377.62 490.25 -358.91 487.28 -384.48 478.02 -368.08
copy on 4D at 520.46 -468.00 is 530.98 long through 465.05 -649.56 462.10 -620.19 475.97 -637.67 521.78 -647.64 559.45 -620.07 556.68 -574.63 511.83 -565.55 482.26 -536.02 497.81 -491.01 514.64 -481.09 483.43 -517.08 497.57 -481.16
copy on 5D at 550.29 -580.00 is 694.05 long through 448.19 -822.61 450.89 -780.00 461.48 -806.18 514.90 -834.62 565.37 -801.58 569.80 -740.86 516.58 -715.76 492.30 -664.48 518.64 -607.80 541.27 -596.63 496.82 -639.94 521.24 -592.76
copy on 5C at 405.00 -580.00 is 1217.74 long through 169.29 -795.76 151.05 -744.20 244.58 -781.24 229.25 -757.40 293.49 -773.13 297.08 -795.55 389.07 -832.77 438.07 -742.81 371.39 -664.75 435.95 -578.83 428.40 -597.66 441.21 -565.15
copy on 5B at 255.00 -580.00 is 1652.08 long through 46.56 -764.73 33.11 -713.91 123.10 -750.56 99.04 -712.27 165.20 -759.76 162.32 -734.66 235.05 -806.05 318.29 -725.59 213.42 -648.09 313.84 -556.81 282.02 -581.14 300.37 -549.48
copy on 4B at 255.00 -468.00 is 1529.91 long through 85.52 -811.11 68.67 -765.04 122.12 -753.28 127.51 -758.36 161.03 -742.20 166.24 -752.74 235.69 -790.89 273.29 -681.94 175.07 -621.29 237.64 -497.10 211.67 -547.63 220.83 -503.63
copy on 4A at 105.00 -468.00 is 2041.79 long through -67.31 -683.12 -53.64 -649.56 -86.56 -589.99 -45.78 -572.14 11.14 -612.69 12.70 -611.92 45.04 -527.41 67.38 -673.45 177.22 -560.85 133.36 -439.01 188.75 -389.71 178.62 -378.51
copy on 3A at 105.00 -356.00 is 1863.14 long through -83.03 -596.73 -52.33 -567.29 -66.35 -542.20 -63.94 -507.88 -42.15 -468.91 6.95 -525.31 9.63 -581.26 105.59 -512.07 80.61 -397.58 178.46 -265.06 140.86 -344.21 118.08 -347.64
copy on 3D at 538.00 -356.00 is 107.60 long through 508.96 -376.32 501.67 -382.84 494.37 -389.35 487.07 -395.86 484.34 -398.53 492.01 -392.45 499.67 -386.38 507.34 -380.30 515.00 -374.23 522.67 -368.15 530.33 -362.08 538.00 -356.00
copy on 1B at 201.97 -132.00 is 52.27 long through 185.00 -132.49 189.64 -133.52 194.27 -134.41 198.81 -132.99 203.31 -132.50 207.74 -134.22 212.19 -135.09 216.69 -133.57 221.22 -133.43 225.79 -134.73 230.40 -133.67 235.00 -132.49
copy on 1C at 350.70 -132.00 is 81.91 long through 330.42 -138.36 337.15 -141.31 341.62 -146.05 345.51 -139.73 349.81 -133.66 353.42 -136.58 357.77 -142.62 361.73 -146.77 367.90 -142.61 374.97 -140.82 382.31 -139.95 389.58 -138.36
copy on 2E at 672.10 -244.00 is 101.34 long through 638.00 -267.10 647.21 -266.87 656.42 -266.64 665.63 -266.41 674.84 -266.18 681.81 -268.04 680.98 -277.22 672.62 -279.02 671.24 -271.63 671.52 -262.42 671.81 -253.21 672.10 -244.00
copy on 4E at 663.60 -468.00 is 57.53 long through 683.50 -479.94 679.02 -477.25 674.53 -474.56 670.05 -471.87 665.56 -469.18 661.27 -469.67 657.14 -472.88 653.01 -476.10 648.88 -479.31 644.76 -482.52 640.63 -485.73 636.50 -488.94
copy on 4D at 515.93 -468.00 is 79.86 long through 537.69 -492.19 536.44 -485.06 533.38 -478.51 528.53 -473.15 522.25 -469.56 515.27 -468.07 511.56 -474.24 508.43 -480.74 502.50 -484.77 495.35 -485.59 488.38 -483.69 482.31 -479.75
copy on 4C at 371.65 -468.00 is 138.43 long through 393.02 -517.58 390.15 -505.40 382.70 -495.38 371.88 -489.32 368.05 -477.54 370.51 -468.55 361.79 -477.24 361.67 -489.58 359.86 -501.31 350.30 -508.97 337.90 -508.81 326.98 -502.74
copy on 4B at 208.34 -468.00 is 194.46 long through 247.75 -534.36 241.27 -517.98 229.54 -504.99 214.00 -498.39 207.50 -482.16 207.29 -469.44 201.09 -485.79 203.79 -503.10 207.28 -519.88 202.95 -536.79 189.08 -546.87 172.25 -543.03
undo from rumor 13 with 4 copies
creature on 166.02 -468.00 183.61 -468.00 201.20 -468.00 218.80 -468.00 236.39 -468.00 253.98 -468.00 is 194.46 long through 247.75 -558.95 241.28 -542.57 229.54 -529.58 214.01 -522.99 207.51 -506.75 207.30 -494.03 201.10 -510.38 203.79 -527.69 207.29 -544.47 202.95 -561.38 189.08 -571.46 172.26 -567.62
undo from rumor 13 with 4 copies
creature on 166.02 -468.00 183.61 -468.00 201.20 -468.00 218.80 -468.00 236.39 -468.00 253.98 -468.00 is 194.46 long through 247.75 -558.99 241.27 -542.61 229.54 -529.62 214.00 -523.02 207.50 -506.79 207.29 -494.07 201.09 -510.41 203.79 -527.73 207.28 -544.51 202.95 -561.42 189.08 -571.49 172.25 -567.65
undo from rumor 13 with 1 copies
creature on 503.84 -468.00 518.37 -468.07 532.77 -468.00 552.68 -473.47 561.70 -468.00 592.59 -478.01 is 57.53 long through 566.91 -502.42 562.77 -499.23 558.63 -496.03 554.48 -492.84 550.34 -489.65 546.02 -489.64 541.55 -492.35 537.08 -495.06 532.60 -497.77 528.13 -500.48 523.66 -503.19 519.18 -505.90
undo from rumor 13 with 1 copies
creature on 623.84 -468.00 638.30 -468.00 652.77 -468.00 667.23 -468.00 681.70 -468.00 696.16 -468.00 is 57.53 long through 683.50 -500.19 679.02 -497.50 674.53 -494.81 670.05 -492.12 665.56 -489.43 661.27 -489.92 657.14 -493.14 653.01 -496.35 648.88 -499.56 644.76 -502.77 640.63 -505.98 636.50 -509.19
undo from rumor 12 with 1 copies
creature on 624.55 -244.00 638.73 -244.00 652.91 -244.00 667.09 -244.00 681.27 -244.00 695.45 -244.00 is 101.34 long through 638.00 -286.95 647.21 -286.72 656.42 -286.49 665.63 -286.26 674.84 -286.03 681.81 -287.89 680.98 -297.07 672.62 -298.87 671.24 -291.48 671.52 -282.27 671.81 -273.06 672.10 -263.85
undo from rumor 11 with 2 copies
creature on 320.96 -132.02 336.57 -132.00 352.19 -132.00 367.81 -132.00 383.43 -132.00 399.05 -132.00 is 81.91 long through 330.48 -160.23 337.22 -163.19 341.69 -167.92 345.58 -161.60 349.87 -155.52 353.48 -158.45 357.84 -164.48 361.80 -168.63 367.97 -164.47 375.04 -162.68 382.38 -161.81 389.65 -160.21
undo from rumor 11 with 2 copies
creature on 320.95 -132.00 336.57 -132.00 352.19 -132.00 367.81 -132.00 383.43 -132.00 399.05 -132.00 is 81.91 long through 330.42 -160.23 337.15 -163.18 341.62 -167.91 345.51 -161.60 349.81 -155.52 353.42 -158.45 357.77 -164.49 361.73 -168.63 367.90 -164.48 374.97 -162.69 382.31 -161.82 389.58 -160.23
undo from rumor 11 with 1 copies
creature on 320.95 -132.00 336.57 -132.00 352.19 -132.00 367.81 -132.00 383.43 -132.00 399.05 -132.00 is 81.91 long through 330.42 -160.23 337.15 -163.18 341.62 -167.91 345.51 -161.60 349.81 -155.52 353.42 -158.45 357.77 -164.49 361.73 -168.63 367.90 -164.48 374.97 -162.69 382.31 -161.82 389.58 -160.23
undo from rumor 11 with 1 copies
creature on 173.13 -132.00 187.88 -132.00 202.63 -132.00 217.38 -132.00 232.13 -132.00 246.88 -132.00 is 52.27 long through 185.00 -153.14 189.64 -154.17 194.27 -155.06 198.81 -153.64 203.31 -153.15 207.74 -154.87 212.19 -155.74 216.69 -154.22 221.22 -154.08 225.79 -155.38 230.40 -154.32 235.00 -153.14
undo from rumor 10 with 1 copies
creature on 471.70 -356.00 487.02 -356.00 502.34 -356.00 517.66 -356.00 532.98 -356.00 548.30 -356.00 is 107.60 long through 508.96 -397.77 501.67 -404.28 494.37 -410.80 487.07 -417.31 484.34 -419.98 492.01 -413.90 499.67 -407.83 507.34 -401.75 515.00 -395.67 522.67 -389.60 530.33 -383.52 538.00 -377.45
undo from rumor 9 with 13 copies
undo from rumor 9 with 1 copies
creature on 23.16 -356.00 37.89 -356.00 52.63 -356.00 67.37 -356.00 82.11 -356.00 96.84 -356.00 is 50.17 long through 62.09 -426.49 61.47 -421.97 60.85 -417.45 60.23 -412.93 59.85 -408.40 59.95 -403.84 60.06 -399.28 60.16 -394.72 59.77 -390.19 59.15 -385.67 58.53 -381.15 57.91 -376.63
undo from rumor 8 with 11 copies
undo from rumor 8 with 1 copies
creature on 23.11 -468.00 37.87 -468.00 52.62 -468.00 67.38 -468.00 82.13 -468.00 96.89 -468.00 is 50.13 long through 60.55 -538.73 60.54 -534.17 60.53 -529.62 60.52 -525.06 60.42 -520.50 60.13 -515.96 59.84 -511.41 59.54 -506.86 59.61 -502.31 59.85 -497.76 60.09 -493.21 60.33 -488.66
undo from rumor 7 with 11 copies
undo from rumor 7 with 1 copies
creature on 323.13 -692.00 337.88 -692.00 352.63 -692.00 367.38 -692.00 382.13 -692.00 396.88 -692.00 is 50.08 long through 385.00 -712.65 380.46 -712.99 375.92 -713.34 371.38 -713.52 366.84 -713.21 362.30 -712.90 357.75 -712.83 353.20 -713.01 348.66 -713.19 344.10 -713.26 339.55 -713.29 335.00 -713.32
undo from rumor 6 with 13 copies
undo from rumor 6 with 1 copies
creature on 771.70 -580.00 787.02 -580.00 802.34 -580.00 817.66 -580.00 832.98 -580.00 848.30 -580.00 is 1281.63 long through 796.24 -621.53 819.40 -623.50 828.31 -627.64 814.49 -611.31 798.10 -620.82 794.65 -614.15 798.84 -619.38 793.09 -608.99 819.32 -609.52 818.97 -620.62 796.70 -627.18 807.63 -610.14
undo from rumor 5 with 13 copies
undo from rumor 5 with 1 copies
creature on 171.70 -692.00 187.02 -692.00 202.34 -692.00 217.66 -692.00 232.98 -692.00 248.30 -692.00 is 152.82 long through 182.00 -740.27 195.58 -743.18 208.22 -742.90 218.05 -733.08 224.17 -723.48 213.20 -714.95 208.62 -723.80 205.79 -737.40 202.96 -751.00 212.46 -749.52 225.23 -744.05 238.00 -738.58
undo from rumor 4 with 13 copies
undo from rumor 4 with 1 copies
creature on 924.55 -132.00 938.73 -132.00 952.91 -132.00 967.09 -132.00 981.27 -132.00 995.45 -132.00 is 78.72 long through 938.00 -178.95 941.68 -172.81 945.36 -166.68 949.05 -160.54 952.73 -154.40 956.72 -155.11 960.93 -160.89 965.14 -166.68 969.36 -172.46 973.57 -178.24 977.79 -184.03 982.00 -189.81
undo from rumor 3 with 11 copies
undo from rumor 3 with 1 copies
creature on 473.13 -692.00 487.88 -692.00 502.63 -692.00 517.38 -692.00 532.13 -692.00 546.88 -692.00 is 50.04 long through 485.00 -712.65 489.55 -712.80 494.09 -712.95 498.64 -713.10 503.19 -713.25 507.74 -713.40 512.28 -713.55 516.83 -713.63 521.37 -713.38 525.91 -713.14 530.46 -712.89 535.00 -712.65
undo from rumor 2 with 11 copies
undo from rumor 2 with 1 copies
creature on 24.55 -468.00 38.73 -468.00 52.91 -468.00 67.09 -468.00 81.27 -468.00 95.45 -468.00 is 73.60 long through 61.61 -487.85 61.12 -494.53 60.63 -501.20 60.14 -507.87 59.66 -514.54 59.17 -521.22 58.68 -527.89 58.59 -529.14 59.08 -522.47 59.56 -515.79 60.05 -509.12 60.54 -502.45
undo from rumor 1 with 11 copies
undo from rumor 1 with 1 copies
creature on 923.13 -468.00 937.88 -468.00 952.63 -468.00 967.38 -468.00 982.13 -468.00 996.88 -468.00 is 50.09 long through 935.00 -491.65 939.55 -491.38 944.09 -491.10 948.64 -490.83 953.18 -490.56 957.73 -490.29 962.27 -490.01 966.82 -489.74 971.36 -489.47 975.91 -489.20 980.45 -488.92 985.00 -488.65
