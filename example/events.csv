time,site,compartment,event,parcel_size
2026-03-02 10:00,Kiosk,L1,deposit,L
2026-03-02 10:04,Station,S1,deposit,S
2026-03-02 10:05,Library,S1,deposit,S
2026-03-02 10:06,Station,S2,deposit,S
2026-03-02 10:30,Station,S3,deposit,S
2026-03-02 10:35,Library,S2,deposit,S
2026-03-02 10:35,Station,S4,deposit,S
2026-03-02 10:38,Library,S3,deposit,S
2026-03-02 15:16,Station,S3,pickup,
2026-03-02 15:19,Library,S2,pickup,
2026-03-02 16:52,Station,S2,pickup,
2026-03-02 16:59,Station,S4,pickup,
2026-03-02 19:57,Library,S1,pickup,
2026-03-03 10:10,Station,S2,deposit,S
2026-03-03 10:40,Station,S3,deposit,S
2026-03-03 10:41,Station,S4,deposit,S
2026-03-03 10:51,Station,L1,deposit,S
2026-03-03 16:11,Station,S2,pickup,
2026-03-03 16:30,Station,S4,pickup,
2026-03-03 16:40,Kiosk,L1,pickup,
2026-03-03 17:05,Station,L1,pickup,
2026-03-03 19:29,Library,S3,pickup,
2026-03-04 10:02,Kiosk,L1,deposit,L
2026-03-04 10:18,Station,L2,deposit,L
2026-03-04 10:19,Station,L1,deposit,L
2026-03-04 10:48,Library,L1,deposit,L
2026-03-04 10:50,Library,S4,deposit,S
2026-03-04 10:52,Station,S2,deposit,S
2026-03-04 15:58,Library,S4,pickup,
2026-03-04 16:14,Station,L1,pickup,
2026-03-04 17:16,Station,S2,pickup,
2026-03-04 18:28,Station,L2,pickup,
2026-03-04 19:56,Kiosk,L1,pickup,
2026-03-05 10:02,Station,S4,deposit,S
2026-03-05 10:04,Kiosk,L1,deposit,L
2026-03-05 10:17,Station,S2,deposit,S
2026-03-05 10:29,Station,L2,deposit,S
2026-03-05 10:56,Library,S1,deposit,S
2026-03-05 16:22,Station,S2,pickup,
2026-03-05 18:04,Library,L1,pickup,
2026-03-05 18:17,Station,S4,pickup,
2026-03-05 18:34,Kiosk,L1,pickup,
2026-03-05 20:40,Station,S3,pickup,
2026-03-06 10:00,Kiosk,L1,deposit,L
2026-03-06 10:03,Station,S3,deposit,S
2026-03-06 10:12,Library,S2,deposit,S
2026-03-06 10:15,Station,L1,deposit,L
2026-03-06 10:17,Station,S4,deposit,S
2026-03-06 10:20,Station,S2,deposit,S
2026-03-06 15:20,Station,L1,pickup,
2026-03-06 17:20,Station,S4,pickup,
2026-03-06 17:47,Station,L2,pickup,
2026-03-06 17:55,Library,S2,pickup,
2026-03-06 19:10,Library,S1,pickup,
2026-03-06 20:20,Station,S3,pickup,
2026-03-07 10:31,Library,S3,deposit,S
2026-03-07 10:45,Library,S4,deposit,S
2026-03-07 10:57,Library,L2,deposit,L
2026-03-07 15:31,Library,S3,pickup,
2026-03-07 18:33,Library,L2,pickup,
2026-03-07 19:43,Station,S1,pickup,
2026-03-07 20:38,Library,S4,pickup,
2026-03-08 10:12,Station,L2,deposit,L
2026-03-08 10:15,Library,S1,deposit,S
2026-03-08 16:55,Library,S1,pickup,
2026-03-08 17:36,Station,L2,pickup,
2026-03-08 18:40,Kiosk,L1,pickup,
2026-03-08 19:10,Station,S2,pickup,
2026-03-09 10:02,Station,S3,deposit,S
2026-03-09 10:05,Kiosk,L1,deposit,L
2026-03-09 10:23,Station,S1,deposit,S
2026-03-09 10:23,Station,S4,deposit,S
2026-03-09 10:28,Station,L1,deposit,L
2026-03-09 10:43,Library,S2,deposit,S
2026-03-09 10:58,Library,S3,deposit,S
2026-03-09 10:58,Library,S4,deposit,S
2026-03-09 16:38,Station,S3,pickup,
2026-03-09 18:39,Library,S2,pickup,
2026-03-09 19:02,Station,S1,pickup,
2026-03-09 19:28,Library,S4,pickup,
2026-03-09 19:31,Station,L1,pickup,
2026-03-09 20:09,Station,S4,pickup,
2026-03-10 10:16,Library,S1,deposit,S
2026-03-10 10:20,Station,S2,deposit,S
2026-03-10 10:26,Station,L2,deposit,L
2026-03-10 10:33,Station,L1,deposit,L
2026-03-10 10:42,Library,L1,deposit,L
2026-03-10 16:26,Station,L2,pickup,
2026-03-10 17:12,Library,L1,pickup,
2026-03-10 17:57,Library,S1,pickup,
2026-03-10 18:02,Station,S2,pickup,
2026-03-10 18:15,Station,L1,pickup,
2026-03-10 19:11,Library,S3,pickup,
2026-03-11 10:02,Station,S3,deposit,S
2026-03-11 10:15,Station,S4,deposit,S
2026-03-11 10:22,Library,S2,deposit,S
2026-03-11 10:27,Station,S1,deposit,S
2026-03-11 10:31,Station,S2,deposit,S
2026-03-11 15:36,Station,S4,pickup,
2026-03-11 17:36,Station,S3,pickup,
2026-03-11 18:40,Kiosk,L1,pickup,
2026-03-11 18:57,Station,S1,pickup,
2026-03-11 20:59,Library,S2,pickup,
2026-03-12 10:05,Kiosk,L1,deposit,L
2026-03-12 10:13,Station,S3,deposit,S
2026-03-12 10:23,Library,L2,deposit,L
2026-03-12 10:24,Station,S4,deposit,S
2026-03-12 10:47,Station,S1,deposit,S
2026-03-12 10:55,Station,L2,deposit,S
2026-03-12 10:59,Station,L1,deposit,L
2026-03-12 15:38,Library,L2,pickup,
2026-03-12 15:54,Station,L2,pickup,
2026-03-12 17:21,Station,S3,pickup,
2026-03-12 17:40,Station,L1,pickup,
2026-03-12 18:31,Station,S1,pickup,
2026-03-12 20:31,Kiosk,L1,pickup,
2026-03-12 20:51,Station,S2,pickup,
2026-03-13 10:00,Kiosk,L1,deposit,L
2026-03-13 10:02,Station,S2,deposit,S
2026-03-13 10:03,Station,S3,deposit,S
2026-03-13 10:17,Station,S1,deposit,S
2026-03-13 10:39,Station,L2,deposit,S
2026-03-13 10:48,Library,S4,deposit,S
2026-03-13 16:00,Station,S2,pickup,
2026-03-13 16:59,Station,S4,pickup,
2026-03-13 17:07,Station,S1,pickup,
2026-03-13 19:56,Station,S3,pickup,
2026-03-14 10:37,Library,L1,deposit,L
2026-03-14 10:49,Station,S4,deposit,S
2026-03-14 15:48,Library,S4,pickup,
2026-03-14 16:03,Kiosk,L1,pickup,
2026-03-14 16:10,Station,L2,pickup,
2026-03-15 10:21,Station,S2,deposit,S
2026-03-15 10:43,Kiosk,L1,deposit,L
2026-03-15 18:43,Library,L1,pickup,
