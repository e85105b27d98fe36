solution,time,value
G022,2027-01-05 08:32:57,22.0
G022,2027-01-05 08:35:51,22.7
G022,2027-01-05 08:39:10,21.3
G022,2027-01-05 08:42:07,20.9
G022,2027-01-05 08:45:02,22.3
G022,2027-01-05 08:48:18,21.0
G022,2027-01-05 08:51:14,22.0
G022,2027-01-05 08:54:34,22.9
G040,2027-01-05 09:03:51,39.5
G040,2027-01-05 09:06:48,41.6
G040,2027-01-05 09:10:08,43.2
G040,2027-01-05 09:13:24,39.1
G040,2027-01-05 09:16:36,41.9
G040,2027-01-05 09:19:32,37.7
G040,2027-01-05 09:22:36,39.7
G040,2027-01-05 09:25:28,40.7
G062,2027-01-05 09:34:34,61.9
G062,2027-01-05 09:37:28,64.5
G062,2027-01-05 09:40:47,63.5
G062,2027-01-05 09:43:42,60.4
G062,2027-01-05 09:46:52,58.1
G062,2027-01-05 09:50:08,62.2
G062,2027-01-05 09:53:16,59.6
G062,2027-01-05 09:56:35,60.8
G085,2027-01-05 10:05:36,86.2
G085,2027-01-05 10:08:49,86.0
G085,2027-01-05 10:11:48,85.5
G085,2027-01-05 10:14:51,87.9
G085,2027-01-05 10:18:07,87.0
G085,2027-01-05 10:21:06,85.0
G085,2027-01-05 10:24:06,81.2
G085,2027-01-05 10:27:01,79.8
G112,2027-01-05 10:36:09,120.8
G112,2027-01-05 10:39:28,114.6
G112,2027-01-05 10:45:50,115.0
G112,2027-01-05 10:48:50,112.5
G112,2027-01-05 10:51:49,110.7
G112,2027-01-05 10:54:54,110.1
G112,2027-01-05 10:57:45,108.8
G140,2027-01-05 11:07:03,142.5
G140,2027-01-05 11:09:54,144.9
G140,2027-01-05 11:12:50,142.1
G140,2027-01-05 11:15:44,137.9
G140,2027-01-05 11:18:52,141.7
G140,2027-01-05 11:22:02,140.8
G140,2027-01-05 11:25:07,134.5
G140,2027-01-05 11:28:25,136.9
G175,2027-01-05 11:37:36,173.7
G175,2027-01-05 11:40:52,176.8
G175,2027-01-05 11:44:07,176.3
G175,2027-01-05 11:46:59,177.1
G175,2027-01-05 11:50:10,175.1
G175,2027-01-05 11:53:04,172.6
G175,2027-01-05 11:56:21,173.0
G175,2027-01-05 11:59:26,169.1
G215,2027-01-05 12:08:41,229.5
G215,2027-01-05 12:11:50,220.8
G215,2027-01-05 12:15:05,215.7
G215,2027-01-05 12:18:23,217.7
G215,2027-01-05 12:21:23,215.6
G215,2027-01-05 12:24:28,215.1
G215,2027-01-05 12:27:19,209.3
G215,2027-01-05 12:30:36,207.6
G245,2027-01-05 12:39:37,259.5
G245,2027-01-05 12:42:36,254.0
G245,2027-01-05 12:45:56,244.2
G245,2027-01-05 12:48:55,240.7
G245,2027-01-05 12:51:48,251.3
G245,2027-01-05 12:54:54,245.4
G245,2027-01-05 12:58:08,233.9
G245,2027-01-05 13:01:18,234.5
G280,2027-01-05 13:10:11,289.2
G280,2027-01-05 13:13:06,284.8
G280,2027-01-05 13:16:04,274.2
G280,2027-01-05 13:18:59,284.6
G280,2027-01-05 13:21:52,271.4
G280,2027-01-05 13:24:58,278.7
G280,2027-01-05 13:27:59,273.6
G280,2027-01-05 13:30:49,268.1
G325,2027-01-05 13:39:49,324.4
G325,2027-01-05 13:43:08,321.4
G325,2027-01-05 13:46:23,322.6
G325,2027-01-05 13:49:17,325.9
G325,2027-01-05 13:52:17,324.4
G325,2027-01-05 13:55:28,321.2
G325,2027-01-05 13:58:24,313.2
G325,2027-01-05 14:01:42,318.4
G370,2027-01-05 14:10:42,378.4
G370,2027-01-05 14:14:00,378.9
G370,2027-01-05 14:17:16,378.8
G370,2027-01-05 14:20:11,377.7
G370,2027-01-05 14:23:19,370.0
G370,2027-01-05 14:26:14,359.7
G370,2027-01-05 14:29:11,353.5
G370,2027-01-05 14:32:28,362.8
G420,2027-01-05 14:41:25,440.1
G420,2027-01-05 14:44:24,422.1
G420,2027-01-05 14:47:34,418.5
G420,2027-01-05 14:50:40,412.2
G420,2027-01-05 14:53:44,416.6
G420,2027-01-05 14:57:02,404.7
G420,2027-01-05 15:00:18,400.2
G420,2027-01-05 15:03:08,407.4
G470,2027-01-05 15:12:27,477.3
G470,2027-01-05 15:15:41,479.6
G470,2027-01-05 15:18:59,473.7
G470,2027-01-05 15:21:51,466.5
G470,2027-01-05 15:24:53,469.7
G470,2027-01-05 15:28:05,468.0
G470,2027-01-05 15:31:02,460.4
G470,2027-01-05 15:34:22,453.1
G525,2027-01-05 15:43:40,546.8
G525,2027-01-05 15:46:52,538.0
G525,2027-01-05 15:50:12,539.2
G525,2027-01-05 15:53:19,526.2
G525,2027-01-05 15:56:13,517.6
G525,2027-01-05 15:59:18,510.0
G525,2027-01-05 16:02:35,519.2
G525,2027-01-05 16:05:46,505.3
G575,2027-01-05 16:14:48,612.8
G575,2027-01-05 16:18:06,584.1
G575,2027-01-05 16:21:00,585.3
G575,2027-01-05 16:24:16,582.4
G575,2027-01-05 16:27:21,579.8
G575,2027-01-05 16:30:34,561.6
G575,2027-01-05 16:33:36,558.7
G575,2027-01-05 16:36:44,559.4
