solution,time,value,lot
G022,2027-01-05 08:33:37,36,L1
G022,2027-01-05 08:36:36,30,L2
G022,2027-01-05 08:39:23,43,L3
G022,2027-01-05 08:43:06,27,L1
G022,2027-01-05 08:45:13,26,L2
G022,2027-01-05 08:48:45,25,L3
G022,2027-01-05 08:52:10,33,L1
G022,2027-01-05 08:54:49,22,L2
G040,2027-01-05 09:04:33,41,L3
G040,2027-01-05 09:07:03,54,L1
G040,2027-01-05 09:10:53,45,L2
G040,2027-01-05 09:14:10,58,L3
G040,2027-01-05 09:17:18,41,L1
G040,2027-01-05 09:20:09,49,L2
G040,2027-01-05 09:22:48,51,L3
G040,2027-01-05 09:25:55,50,L1
G062,2027-01-05 09:35:05,67,L2
G062,2027-01-05 09:38:04,112,L3
G062,2027-01-05 09:41:14,79,L1
G062,2027-01-05 09:44:12,76,L2
G062,2027-01-05 09:47:08,60,L3
G062,2027-01-05 09:51:06,71,L1
G062,2027-01-05 09:53:47,63,L2
G062,2027-01-05 09:56:47,74,L3
G085,2027-01-05 10:06:04,77,L1
G085,2027-01-05 10:09:19,86,L2
G085,2027-01-05 10:12:39,96,L3
G085,2027-01-05 10:15:44,82,L1
G085,2027-01-05 10:18:45,98,L2
G085,2027-01-05 10:21:26,97,L3
G085,2027-01-05 10:24:45,84,L1
G085,2027-01-05 10:27:29,96,L2
G112,2027-01-05 10:36:46,142,L3
G112,2027-01-05 10:39:41,123,L1
G112,2027-01-05 10:43:00,133,L2
G112,2027-01-05 10:46:15,124,L3
G112,2027-01-05 10:49:33,118,L1
G112,2027-01-05 10:52:11,107,L2
G112,2027-01-05 10:55:35,125,L3
G112,2027-01-05 10:58:36,124,L1
G140,2027-01-05 11:07:25,151,L2
G140,2027-01-05 11:10:37,152,L3
G140,2027-01-05 11:13:16,137,L1
G140,2027-01-05 11:16:14,162,L2
G140,2027-01-05 11:19:43,156,L3
G140,2027-01-05 11:22:14,134,L1
G140,2027-01-05 11:25:53,147,L2
G140,2027-01-05 11:28:53,140,L3
G175,2027-01-05 11:38:06,183,L1
G175,2027-01-05 11:41:45,185,L2
G175,2027-01-05 11:44:48,207,L3
G175,2027-01-05 11:47:49,88,L1
G175,2027-01-05 11:50:59,190,L2
G175,2027-01-05 11:53:17,168,L3
G175,2027-01-05 11:57:07,192,L1
G175,2027-01-05 11:59:49,147,L2
G215,2027-01-05 12:08:51,232,L3
G215,2027-01-05 12:12:49,219,L1
G215,2027-01-05 12:15:18,225,L2
G215,2027-01-05 12:19:11,218,L3
G215,2027-01-05 12:22:23,202,L1
G215,2027-01-05 12:24:43,210,L2
G215,2027-01-05 12:28:04,206,L3
G215,2027-01-05 12:30:48,234,L1
G245,2027-01-05 12:39:47,276,L2
G245,2027-01-05 12:42:51,230,L3
G245,2027-01-05 12:46:56,242,L1
G245,2027-01-05 12:49:30,259,L2
G245,2027-01-05 12:52:21,268,L3
G245,2027-01-05 12:55:49,247,L1
G245,2027-01-05 12:58:30,LO,L2
G245,2027-01-05 13:01:55,263,L3
G280,2027-01-05 13:10:31,279,L1
G280,2027-01-05 13:13:37,270,L2
G280,2027-01-05 13:16:59,265,L3
G280,2027-01-05 13:19:43,285,L1
G280,2027-01-05 13:22:32,274,L2
G280,2027-01-05 13:25:26,284,L3
G280,2027-01-05 13:28:49,284,L1
G325,2027-01-05 13:40:49,311,L2
G325,2027-01-05 13:43:50,301,L3
G325,2027-01-05 13:46:58,329,L1
G325,2027-01-05 13:50:09,348,L2
G325,2027-01-05 13:52:36,328,L3
G325,2027-01-05 13:56:01,308,L1
G325,2027-01-05 13:59:13,304,L2
G325,2027-01-05 14:02:03,326,L3
G370,2027-01-05 14:11:11,357,L1
G370,2027-01-05 14:14:58,373,L2
G370,2027-01-05 14:17:32,383,L3
G370,2027-01-05 14:21:03,428,L1
G370,2027-01-05 14:23:36,364,L2
G370,2027-01-05 14:27:11,131,L3
G370,2027-01-05 14:29:40,324,L1
G370,2027-01-05 14:33:16,349,L2
G420,2027-01-05 14:45:08,441,L3
G420,2027-01-05 14:48:09,405,L1
G420,2027-01-05 14:51:08,428,L2
G420,2027-01-05 14:54:05,410,L3
G420,2027-01-05 14:57:51,388,L1
G420,2027-01-05 15:01:07,433,L2
G420,2027-01-05 15:03:58,406,L3
G470,2027-01-05 15:12:42,501,L1
G470,2027-01-05 15:16:21,484,L2
G470,2027-01-05 15:19:24,455,L3
G470,2027-01-05 15:22:11,512,L1
G470,2027-01-05 15:25:38,420,L2
G470,2027-01-05 15:28:48,450,L3
G470,2027-01-05 15:31:14,457,L1
G470,2027-01-05 15:34:35,453,L2
G525,2027-01-05 15:44:30,526,L3
G525,2027-01-05 15:47:28,533,L1
G525,2027-01-05 15:50:27,552,L2
G525,2027-01-05 15:54:04,510,L3
G525,2027-01-05 15:56:42,500,L1
G525,2027-01-05 15:59:38,492,L2
G525,2027-01-05 16:03:19,481,L3
G525,2027-01-05 16:06:06,515,L1
G575,2027-01-05 16:15:15,HI,L2
G575,2027-01-05 16:19:06,HI,L3
G575,2027-01-05 16:21:48,569,L1
G575,2027-01-05 16:24:26,561,L2
G575,2027-01-05 16:27:59,537,L3
G575,2027-01-05 16:31:28,476,L1
G575,2027-01-05 16:34:19,553,L2
G575,2027-01-05 16:37:16,569,L3
