solution,time,value
G022,2027-01-05 08:33:37,36
G022,2027-01-05 08:36:36,30
G022,2027-01-05 08:39:23,43
G022,2027-01-05 08:43:06,27
G022,2027-01-05 08:45:13,26
G022,2027-01-05 08:48:45,25
G022,2027-01-05 08:52:10,33
G022,2027-01-05 08:54:49,22
G040,2027-01-05 09:04:33,41
G040,2027-01-05 09:07:03,54
G040,2027-01-05 09:10:53,45
G040,2027-01-05 09:14:10,58
G040,2027-01-05 09:17:18,41
G040,2027-01-05 09:20:09,49
G040,2027-01-05 09:22:48,51
G040,2027-01-05 09:25:55,50
G062,2027-01-05 09:35:05,67
G062,2027-01-05 09:38:04,112
G062,2027-01-05 09:41:14,79
G062,2027-01-05 09:44:12,76
G062,2027-01-05 09:47:08,60
G062,2027-01-05 09:51:06,71
G062,2027-01-05 09:53:47,63
G062,2027-01-05 09:56:47,74
G085,2027-01-05 10:06:04,77
G085,2027-01-05 10:09:19,86
G085,2027-01-05 10:12:39,96
G085,2027-01-05 10:15:44,82
G085,2027-01-05 10:18:45,98
G085,2027-01-05 10:21:26,97
G085,2027-01-05 10:24:45,84
G085,2027-01-05 10:27:29,96
G112,2027-01-05 10:36:46,142
G112,2027-01-05 10:39:41,123
G112,2027-01-05 10:43:00,133
G112,2027-01-05 10:46:15,124
G112,2027-01-05 10:49:33,118
G112,2027-01-05 10:52:11,107
G112,2027-01-05 10:55:35,125
G112,2027-01-05 10:58:36,124
G140,2027-01-05 11:07:25,151
G140,2027-01-05 11:10:37,152
G140,2027-01-05 11:13:16,137
G140,2027-01-05 11:16:14,162
G140,2027-01-05 11:19:43,156
G140,2027-01-05 11:22:14,134
G140,2027-01-05 11:25:53,147
G140,2027-01-05 11:28:53,140
G175,2027-01-05 11:38:06,183
G175,2027-01-05 11:41:45,185
G175,2027-01-05 11:44:48,207
G175,2027-01-05 11:47:49,88
G175,2027-01-05 11:50:59,190
G175,2027-01-05 11:53:17,168
G175,2027-01-05 11:57:07,192
G175,2027-01-05 11:59:49,147
G215,2027-01-05 12:08:51,232
G215,2027-01-05 12:12:49,219
G215,2027-01-05 12:15:18,225
G215,2027-01-05 12:19:11,218
G215,2027-01-05 12:22:23,202
G215,2027-01-05 12:24:43,210
G215,2027-01-05 12:28:04,206
G215,2027-01-05 12:30:48,234
G245,2027-01-05 12:39:47,276
G245,2027-01-05 12:42:51,230
G245,2027-01-05 12:46:56,242
G245,2027-01-05 12:49:30,259
G245,2027-01-05 12:52:21,268
G245,2027-01-05 12:55:49,247
G245,2027-01-05 12:58:30,LO
G245,2027-01-05 13:01:55,263
G280,2027-01-05 13:10:31,279
G280,2027-01-05 13:13:37,270
G280,2027-01-05 13:16:59,265
G280,2027-01-05 13:19:43,285
G280,2027-01-05 13:22:32,274
G280,2027-01-05 13:25:26,284
G280,2027-01-05 13:28:49,284
G325,2027-01-05 13:40:49,311
G325,2027-01-05 13:43:50,301
G325,2027-01-05 13:46:58,329
G325,2027-01-05 13:50:09,348
G325,2027-01-05 13:52:36,328
G325,2027-01-05 13:56:01,308
G325,2027-01-05 13:59:13,304
G325,2027-01-05 14:02:03,326
G370,2027-01-05 14:11:11,357
G370,2027-01-05 14:14:58,373
G370,2027-01-05 14:17:32,383
G370,2027-01-05 14:21:03,428
G370,2027-01-05 14:23:36,364
G370,2027-01-05 14:27:11,131
G370,2027-01-05 14:29:40,324
G370,2027-01-05 14:33:16,349
G420,2027-01-05 14:45:08,441
G420,2027-01-05 14:48:09,405
G420,2027-01-05 14:51:08,428
G420,2027-01-05 14:54:05,410
G420,2027-01-05 14:57:51,388
G420,2027-01-05 15:01:07,433
G420,2027-01-05 15:03:58,406
G470,2027-01-05 15:12:42,501
G470,2027-01-05 15:16:21,484
G470,2027-01-05 15:19:24,455
G470,2027-01-05 15:22:11,512
G470,2027-01-05 15:25:38,420
G470,2027-01-05 15:28:48,450
G470,2027-01-05 15:31:14,457
G470,2027-01-05 15:34:35,453
G525,2027-01-05 15:44:30,526
G525,2027-01-05 15:47:28,533
G525,2027-01-05 15:50:27,552
G525,2027-01-05 15:54:04,510
G525,2027-01-05 15:56:42,500
G525,2027-01-05 15:59:38,492
G525,2027-01-05 16:03:19,481
G525,2027-01-05 16:06:06,515
G575,2027-01-05 16:15:15,HI
G575,2027-01-05 16:19:06,HI
G575,2027-01-05 16:21:48,569
G575,2027-01-05 16:24:26,561
G575,2027-01-05 16:27:59,537
G575,2027-01-05 16:31:28,476
G575,2027-01-05 16:34:19,553
G575,2027-01-05 16:37:16,569
