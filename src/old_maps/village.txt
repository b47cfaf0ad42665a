corner 1 500012.288 -4099985.152
corner 2 500068.864 -4099985.152
corner 3 500051.114 -4099931.679 fixed
corner 4 500016.384 -4099941.120
corner 5 500100.864 -4099990.528
corner 6 500109.824 -4099933.184
corner 7 500163.328 -4099981.824
corner 8 500164.608 -4099930.880
corner 9 500209.536 -4099995.264
corner 10 500215.808 -4099947.776
corner 11 500178.688 -4099971.328
corner 12 500180.224 -4099965.696
corner 13 500183.296 -4099970.432
corner 14 500187.648 -4099962.880
corner 15 500190.208 -4099956.736
corner 16 500192.768 -4099962.368
corner 17 500261.504 -4099999.760
corner 18 500252.980 -4099933.108
corner 19 500305.616 -4099981.632
corner 20 500309.064 -4099930.016
corner 21 500353.280 -4099984.128
corner 22 500369.408 -4099940.864
corner 23 500412.349 -4099997.466 fixed
corner 24 500414.464 -4099940.352
corner 25 500467.584 -4099995.520
corner 26 500457.984 -4099947.008
corner 27 500519.936 -4099982.592
corner 28 500519.680 -4099930.880
corner 29 500569.600 -4099989.248
corner 30 500560.000 -4099943.296
corner 31 500604.416 -4099981.056
corner 32 500605.568 -4099934.464
corner 33 500669.440 -4099982.080
corner 34 500657.408 -4099933.952
corner 35 500707.072 -4099996.928
corner 36 500713.984 -4099936.768
corner 37 500751.104 -4099994.112
corner 38 500757.248 -4099936.000
corner 39 500728.896 -4099971.840
corner 40 500730.368 -4099965.696
corner 41 500733.440 -4099970.560
corner 42 500737.024 -4099962.880
corner 43 500740.096 -4099956.224
corner 44 500742.656 -4099962.880
corner 45 500800.000 -4099986.432
corner 46 500809.728 -4099934.720
corner 47 500856.064 -4099983.872
corner 48 500855.808 -4099931.136
corner 49 500905.984 -4099990.272
corner 50 500911.616 -4099949.824
corner 51 500951.140 -4099980.498 fixed
corner 52 500954.880 -4099936.512
corner 53 501014.996 -4099983.102 fixed
corner 54 501016.064 -4099937.024
corner 55 501065.600 -4099992.320
corner 56 501057.024 -4099937.024
corner 57 501100.032 -4099999.232
corner 58 501116.672 -4099943.168
corner 59 501169.104 -4099996.070
corner 60 501167.398 -4099936.233
corner 61 501218.593 -4099981.159
corner 62 501219.130 -4099939.637
corner 63 501256.960 -4099989.504
corner 64 501253.376 -4099933.184
corner 65 501302.272 -4099985.024
corner 66 501309.440 -4099936.256
corner 67 501278.592 -4099971.840
corner 68 501281.152 -4099965.248
corner 69 501283.744 -4099969.984
corner 70 501286.912 -4099962.368
corner 71 501291.008 -4099956.224
corner 72 501292.544 -4099962.368
corner 73 501367.552 -4099998.976
corner 74 501364.608 -4099946.368
corner 75 501401.856 -4099993.472
corner 76 501411.840 -4099936.768
corner 77 501468.160 -4099993.088
corner 78 501462.528 -4099934.208
corner 79 501510.656 -4099993.856
corner 80 501514.496 -4099949.824
corner 81 501553.664 -4099998.464
corner 82 501558.784 -4099937.024
corner 83 501613.783 -4099980.065
corner 84 501613.719 -4099937.383 fixed
corner 85 501650.971 -4099980.266
corner 86 501659.432 -4099945.475 fixed
corner 87 501708.288 -4099995.136
corner 88 501702.656 -4099943.680
corner 89 500057.344 -4099887.872
corner 90 500003.840 -4099899.392
corner 91 500104.757 -4099881.936 fixed
corner 92 500158.464 -4099894.528
corner 93 500202.496 -4099883.008
corner 94 500178.944 -4099921.216
corner 95 500180.288 -4099915.200
corner 96 500183.424 -4099920.896
corner 97 500186.624 -4099912.704
corner 98 500190.720 -4099906.560
corner 99 500192.768 -4099912.192
corner 100 500250.816 -4099887.680
corner 101 500310.880 -4099893.184
corner 102 500369.152 -4099883.520
corner 103 500416.256 -4099887.104
corner 104 500452.864 -4099888.128
corner 105 500519.424 -4099880.704
corner 106 500557.022 -4099882.131 fixed
corner 107 500601.984 -4099888.768
corner 108 500652.544 -4099887.104
corner 109 500707.584 -4099891.456
corner 110 500755.968 -4099880.448
corner 111 500728.832 -4099921.664
corner 112 500730.752 -4099915.648
corner 113 500733.952 -4099920.640
corner 114 500737.536 -4099912.704
corner 115 500740.096 -4099906.048
corner 116 500743.168 -4099912.704
corner 117 500819.200 -4099881.984
corner 118 500855.552 -4099880.704
corner 119 500908.544 -4099893.504
corner 120 500960.000 -4099894.016
corner 121 501002.752 -4099887.616
corner 122 501056.000 -4099884.288
corner 123 501100.288 -4099889.408
corner 124 501168.705 -4099884.362
corner 125 501205.354 -4099896.905
corner 126 501255.936 -4099887.872
corner 127 501313.024 -4099887.872
corner 128 501278.720 -4099921.536
corner 129 501280.544 -4099915.776
corner 130 501283.296 -4099920.064
corner 131 501287.424 -4099912.704
corner 132 501291.008 -4099906.560
corner 133 501293.056 -4099912.704
corner 134 501352.448 -4099884.800
corner 135 501410.560 -4099893.248
corner 136 501460.736 -4099890.688
corner 137 501514.900 -4099888.184 fixed
corner 138 501554.944 -4099890.944
corner 139 501617.759 -4099889.088 fixed
corner 140 501665.600 -4099891.488
corner 141 501714.432 -4099887.616
parcel Nørd 0: 1 2 3 4
parcel Nørd 1: 2 5 6 3
parcel Nørd 2: 5 7 8 6
parcel Nørd 3: 7 9 10 8
hole 11 12 13
hole 14 15 16
parcel Well 0/3: 11 13 12
parcel Nørd 4: 9 17 18 10
parcel Nørd 5: 17 19 20 18
parcel Nørd 6: 19 21 22 20
parcel Nørd 7: 21 23 24 22
parcel Nørd 8: 23 25 26 24
parcel Nørd 9: 25 27 28 26
parcel Nørd 10: 27 29 30 28
parcel Nørd 11: 29 31 32 30
parcel Nørd 12: 31 33 34 32
parcel Nørd 13: 33 35 36 34
parcel Nørd 14: 35 37 38 36
hole 39 40 41
hole 42 43 44
parcel Well 0/14: 39 41 40
parcel Nørd 15: 37 45 46 38
parcel Nørd 16: 45 47 48 46
parcel Nørd 17: 47 49 50 48
parcel Nørd 18: 49 51 52 50
parcel Nørd 19: 51 53 54 52
parcel Nørd 20: 53 55 56 54
parcel Nørd 21: 55 57 58 56
parcel Nørd 22: 57 59 60 58
parcel Nørd 23: 59 61 62 60
parcel Nørd 24: 61 63 64 62
parcel Nørd 25: 63 65 66 64
hole 67 68 69
hole 70 71 72
parcel Well 0/25: 67 69 68
parcel Nørd 26: 65 73 74 66
parcel Nørd 27: 73 75 76 74
parcel Nørd 28: 75 77 78 76
parcel Nørd 29: 77 79 80 78
parcel Nørd 30: 79 81 82 80
parcel Nørd 31: 81 83 84 82
parcel Nørd 32: 83 85 86 84
parcel Nørd 33: 85 87 88 86
parcel Süd 0: 4 3 89 90
parcel Süd 1: 3 6 91 89
parcel Süd 2: 6 8 92 91
parcel Süd 3: 8 10 93 92
hole 94 95 96
hole 97 98 99
parcel Well 1/3: 94 96 95
parcel Süd 4: 10 18 100 93
parcel Süd 5: 18 20 101 100
parcel Süd 6: 20 22 102 101
parcel Süd 7: 22 24 103 102
parcel Süd 8: 24 26 104 103
parcel Süd 9: 26 28 105 104
parcel Süd 10: 28 30 106 105
parcel Süd 11: 30 32 107 106
parcel Süd 12: 32 34 108 107
parcel Süd 13: 34 36 109 108
parcel Süd 14: 36 38 110 109
hole 111 112 113
hole 114 115 116
parcel Well 1/14: 111 113 112
parcel Süd 15: 38 46 117 110
parcel Süd 16: 46 48 118 117
parcel Süd 17: 48 50 119 118
parcel Süd 18: 50 52 120 119
parcel Süd 19: 52 54 121 120
parcel Süd 20: 54 56 122 121
parcel Süd 21: 56 58 123 122
parcel Süd 22: 58 60 124 123
parcel Süd 23: 60 62 125 124
parcel Süd 24: 62 64 126 125
parcel Süd 25: 64 66 127 126
hole 128 129 130
hole 131 132 133
parcel Well 1/25: 128 130 129
parcel Süd 26: 66 74 134 127
parcel Süd 27: 74 76 135 134
parcel Süd 28: 76 78 136 135
parcel Süd 29: 78 80 137 136
parcel Süd 30: 80 82 138 137
parcel Süd 31: 82 84 139 138
parcel Süd 32: 84 86 140 139
parcel Süd 33: 86 88 141 140
