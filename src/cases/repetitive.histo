1 906051537
2 218627195
3 117581310
4 84735277
5 69329939
6 61334086
7 54477247
8 47303277
9 40746030
10 35550837
11 31513891
12 27922891
13 24182405
14 20113138
15 15904418
16 11905649
17 8430221
18 5652138
19 3594754
20 2173373
21 1251855
22 688404
23 362131
24 182570
25 88372
26 41149
27 18490
28 8096
29 3596
30 1888
31 1582
32 2184
33 3684
34 6399
35 10935
36 18213
37 29530
38 46625
39 71731
40 107596
41 157458
42 224940
43 313870
44 428004
45 570672
46 744355
47 950241
48 1187801
49 1454450
50 1745340
51 2053341
52 2369240
53 2682158
54 2980176
55 3251101
56 3483322
57 3666655
58 3793091
59 3857381
60 3857381
61 3794145
62 3671753
63 3496908
64 3278351
65 3026170
66 2751064
67 2463639
68 2173799
69 1890260
70 1620223
71 1369203
72 1141002
73 937810
74 760387
75 608309
76 480244
77 374216
78 287859
79 218627
80 163970
81 121459
82 88873
83 64245
84 45890
85 32393
86 22599
87 15586
88 10627
89 7164
90 4776
91 3149
92 2054
93 1325
94 846
95 534
96 334
97 207
98 126
99 77
100 46
101 27
102 16
103 9
104 5
105 3
106 2
107 1
108 1
482 1
483 1
484 1
485 1
486 1
487 2
488 2
489 2
490 3
491 3
492 4
493 5
494 6
495 8
496 9
497 11
498 13
499 16
500 19
501 23
502 28
503 33
504 39
505 47
506 56
507 66
508 78
509 91
510 108
511 126
512 148
513 173
514 202
515 236
516 274
517 318
518 368
519 426
520 491
521 566
522 650
523 746
524 854
525 976
526 1113
527 1268
528 1441
529 1634
530 1850
531 2090
532 2357
533 2654
534 2981
535 3344
536 3743
537 4182
538 4664
539 5192
540 5769
541 6398
542 7083
543 7826
544 8632
545 9503
546 10443
547 11454
548 12541
549 13706
550 14952
551 16282
552 17698
553 19202
554 20796
555 22483
556 24262
557 26135
558 28102
559 30163
560 32318
561 34564
562 36901
563 39326
564 41837
565 44428
566 47097
567 49838
568 52646
569 55514
570 58436
571 61404
572 64410
573 67445
574 70500
575 73565
576 76630
577 79685
578 82718
579 85718
580 88674
581 91573
582 94406
583 97158
584 99820
585 102380
586 104826
587 107147
588 109334
589 111376
590 113264
591 114988
592 116542
593 117918
594 119109
595 120110
596 120916
597 121524
598 121930
599 122134
600 122134
601 121930
602 121525
603 120921
604 120120
605 119127
606 117948
607 116588
608 115054
609 113353
610 111495
611 109488
612 107341
613 105064
614 102669
615 100165
616 97563
617 94875
618 92112
619 89284
620 86404
621 83482
622 80530
623 77557
624 74574
625 71591
626 68617
627 65662
628 62735
629 59842
630 56993
631 54193
632 51449
633 48767
634 46151
635 43608
636 41139
637 38750
638 36442
639 34218
640 32079
641 30027
642 28063
643 26186
644 24397
645 22695
646 21079
647 19548
648 18100
649 16733
650 15446
651 14236
652 13101
653 12037
654 11043
655 10116
656 9252
657 8450
658 7705
659 7015
660 6377
661 5789
662 5247
663 4748
664 4290
665 3871
666 3487
667 3137
668 2818
669 2527
670 2263
671 2024
672 1807
673 1611
674 1434
675 1275
676 1131
677 1003
678 887
679 784
680 692
681 610
682 536
683 471
684 413
685 362
686 317
687 276
688 241
689 210
690 183
691 159
692 137
693 119
694 103
695 89
696 77
697 66
698 57
699 49
700 42
701 36
702 31
703 26
704 22
705 19
706 16
707 14
708 12
709 10
710 8
711 7
712 6
713 5
714 4
715 3
716 3
717 2
718 2
719 2
720 1
721 1
722 1
723 1
724 1
725 1
1601 1
1602 1
1603 1
1604 1
1605 1
1606 1
1607 1
1608 1
1609 1
1610 2
1611 2
1612 2
1613 2
1614 2
1615 3
1616 3
1617 3
1618 4
1619 4
1620 4
1621 5
1622 5
1623 6
1624 7
1625 7
1626 8
1627 9
1628 10
1629 11
1630 12
1631 14
1632 15
1633 17
1634 18
1635 20
1636 22
1637 24
1638 27
1639 29
1640 32
1641 35
1642 39
1643 42
1644 46
1645 51
1646 56
1647 61
1648 66
1649 72
1650 79
1651 86
1652 94
1653 102
1654 111
1655 121
1656 132
1657 143
1658 155
1659 168
1660 183
1661 198
1662 214
1663 232
1664 251
1665 271
1666 293
1667 316
1668 342
1669 368
1670 397
1671 428
1672 460
1673 495
1674 533
1675 572
1676 615
1677 660
1678 708
1679 759
1680 813
1681 871
1682 932
1683 996
1684 1065
1685 1138
1686 1215
1687 1296
1688 1382
1689 1473
1690 1569
1691 1670
1692 1776
1693 1889
1694 2007
1695 2131
1696 2262
1697 2399
1698 2543
1699 2694
1700 2853
1701 3019
1702 3193
1703 3375
1704 3565
1705 3763
1706 3971
1707 4187
1708 4413
1709 4647
1710 4892
1711 5147
1712 5411
1713 5686
1714 5971
1715 6267
1716 6574
1717 6892
1718 7221
1719 7561
1720 7913
1721 8276
1722 8651
1723 9037
1724 9436
1725 9846
1726 10268
1727 10702
1728 11148
1729 11606
1730 12075
1731 12557
1732 13050
1733 13554
1734 14070
1735 14597
1736 15135
1737 15684
1738 16244
1739 16814
1740 17393
1741 17983
1742 18581
1743 19189
1744 19805
1745 20430
1746 21061
1747 21700
1748 22346
1749 22997
1750 23655
1751 24317
1752 24983
1753 25653
1754 26325
1755 27000
1756 27677
1757 28354
1758 29032
1759 29708
1760 30383
1761 31056
1762 31726
1763 32392
1764 33053
1765 33708
1766 34357
1767 34999
1768 35633
1769 36257
1770 36872
1771 37475
1772 38067
1773 38647
1774 39214
1775 39766
1776 40303
1777 40825
1778 41330
1779 41818
1780 42288
1781 42739
1782 43171
1783 43582
1784 43973
1785 44343
1786 44690
1787 45015
1788 45317
1789 45596
1790 45851
1791 46081
1792 46287
1793 46468
1794 46623
1795 46753
1796 46857
1797 46935
1798 46988
1799 47014
1800 47014
1801 46988
1802 46935
1803 46857
1804 46753
1805 46624
1806 46469
1807 46289
1808 46084
1809 45855
1810 45602
1811 45325
1812 45024
1813 44702
1814 44357
1815 43990
1816 43602
1817 43194
1818 42767
1819 42320
1820 41855
1821 41372
1822 40873
1823 40357
1824 39826
1825 39281
1826 38721
1827 38149
1828 37565
1829 36969
1830 36363
1831 35747
1832 35123
1833 34491
1834 33851
1835 33206
1836 32554
1837 31899
1838 31239
1839 30577
1840 29912
1841 29246
1842 28579
1843 27912
1844 27246
1845 26582
1846 25919
1847 25260
1848 24604
1849 23952
1850 23304
1851 22662
1852 22026
1853 21396
1854 20773
1855 20157
1856 19549
1857 18949
1858 18357
1859 17774
1860 17201
1861 16637
1862 16083
1863 15539
1864 15006
1865 14483
1866 13971
1867 13469
1868 12979
1869 12500
1870 12032
1871 11575
1872 11130
1873 10696
1874 10274
1875 9863
1876 9463
1877 9075
1878 8698
1879 8333
1880 7978
1881 7634
1882 7302
1883 6980
1884 6669
1885 6368
1886 6078
1887 5797
1888 5527
1889 5267
1890 5016
1891 4775
1892 4542
1893 4319
1894 4105
1895 3899
1896 3702
1897 3512
1898 3331
1899 3157
1900 2991
1901 2832
1902 2680
1903 2535
1904 2397
1905 2265
1906 2139
1907 2019
1908 1905
1909 1796
1910 1692
1911 1594
1912 1501
1913 1412
1914 1328
1915 1248
1916 1173
1917 1101
1918 1033
1919 969
1920 909
1921 851
1922 797
1923 746
1924 698
1925 653
1926 610
1927 570
1928 532
1929 497
1930 463
1931 432
1932 402
1933 375
1934 349
1935 324
1936 301
1937 280
1938 260
1939 242
1940 224
1941 208
1942 193
1943 178
1944 165
1945 153
1946 141
1947 131
1948 121
1949 112
1950 103
1951 95
1952 88
1953 81
1954 74
1955 69
1956 63
1957 58
1958 53
1959 49
1960 45
1961 41
1962 38
1963 35
1964 32
1965 29
1966 27
1967 24
1968 22
1969 20
1970 19
1971 17
1972 16
1973 14
1974 13
1975 12
1976 11
1977 10
1978 9
1979 8
1980 7
1981 7
1982 6
1983 6
1984 5
1985 5
1986 4
1987 4
1988 3
1989 3
1990 3
1991 2
1992 2
1993 2
1994 2
1995 2
1996 1
1997 1
1998 1
1999 1
2000 1
2001 1
2002 1
2003 1
2004 1
2005 1
2006 1
3326 1
3327 1
3328 1
3329 1
3330 1
3331 1
3332 1
3333 1
3334 1
3335 1
3336 1
3337 1
3338 1
3339 1
3340 2
3341 2
3342 2
3343 2
3344 2
3345 2
3346 2
3347 3
3348 3
3349 3
3350 3
3351 3
3352 4
3353 4
3354 4
3355 5
3356 5
3357 5
3358 6
3359 6
3360 6
3361 7
3362 7
3363 8
3364 8
3365 9
3366 10
3367 10
3368 11
3369 12
3370 13
3371 13
3372 14
3373 15
3374 16
3375 17
3376 19
3377 20
3378 21
3379 22
3380 24
3381 25
3382 27
3383 29
3384 31
3385 33
3386 35
3387 37
3388 39
3389 42
3390 44
3391 47
3392 50
3393 53
3394 56
3395 59
3396 63
3397 67
3398 71
3399 75
3400 79
3401 84
3402 89
3403 94
3404 99
3405 105
3406 111
3407 117
3408 124
3409 131
3410 138
3411 146
3412 154
3413 162
3414 171
3415 180
3416 190
3417 200
3418 211
3419 222
3420 234
3421 246
3422 259
3423 272
3424 286
3425 301
3426 316
3427 332
3428 349
3429 366
3430 384
3431 403
3432 423
3433 443
3434 465
3435 487
3436 510
3437 534
3438 560
3439 586
3440 613
3441 641
3442 671
3443 701
3444 733
3445 766
3446 800
3447 836
3448 873
3449 911
3450 951
3451 992
3452 1034
3453 1078
3454 1124
3455 1171
3456 1220
3457 1270
3458 1322
3459 1376
3460 1432
3461 1489
3462 1549
3463 1610
3464 1673
3465 1739
3466 1806
3467 1875
3468 1946
3469 2020
3470 2096
3471 2173
3472 2254
3473 2336
3474 2421
3475 2508
3476 2597
3477 2689
3478 2783
3479 2880
3480 2980
3481 3081
3482 3186
3483 3293
3484 3402
3485 3515
3486 3630
3487 3747
3488 3868
3489 3991
3490 4116
3491 4245
3492 4376
3493 4510
3494 4647
3495 4787
3496 4929
3497 5074
3498 5222
3499 5373
3500 5527
3501 5683
3502 5842
3503 6004
3504 6168
3505 6335
3506 6505
3507 6678
3508 6853
3509 7031
3510 7211
3511 7394
3512 7579
3513 7767
3514 7957
3515 8149
3516 8344
3517 8541
3518 8740
3519 8941
3520 9144
3521 9349
3522 9556
3523 9765
3524 9976
3525 10188
3526 10402
3527 10617
3528 10834
3529 11052
3530 11271
3531 11491
3532 11712
3533 11935
3534 12157
3535 12381
3536 12605
3537 12830
3538 13054
3539 13279
3540 13505
3541 13730
3542 13954
3543 14179
3544 14403
3545 14626
3546 14849
3547 15071
3548 15292
3549 15512
3550 15730
3551 15947
3552 16163
3553 16376
3554 16588
3555 16798
3556 17006
3557 17212
3558 17415
3559 17616
3560 17814
3561 18009
3562 18201
3563 18390
3564 18575
3565 18758
3566 18937
3567 19112
3568 19283
3569 19451
3570 19614
3571 19774
3572 19929
3573 20079
3574 20225
3575 20367
3576 20503
3577 20635
3578 20762
3579 20884
3580 21001
3581 21112
3582 21218
3583 21319
3584 21414
3585 21503
3586 21587
3587 21666
3588 21738
3589 21805
3590 21866
3591 21920
3592 21969
3593 22012
3594 22049
3595 22079
3596 22104
3597 22122
3598 22135
3599 22141
3600 22141
3601 22135
3602 22122
3603 22104
3604 22079
3605 22049
3606 22012
3607 21969
3608 21921
3609 21866
3610 21805
3611 21739
3612 21667
3613 21589
3614 21505
3615 21416
3616 21321
3617 21221
3618 21115
3619 21005
3620 20888
3621 20767
3622 20641
3623 20510
3624 20374
3625 20234
3626 20089
3627 19939
3628 19785
3629 19627
3630 19465
3631 19299
3632 19129
3633 18955
3634 18778
3635 18597
3636 18413
3637 18225
3638 18035
3639 17842
3640 17646
3641 17447
3642 17246
3643 17042
3644 16836
3645 16629
3646 16419
3647 16207
3648 15994
3649 15779
3650 15563
3651 15346
3652 15127
3653 14908
3654 14687
3655 14466
3656 14245
3657 14023
3658 13800
3659 13578
3660 13355
3661 13133
3662 12910
3663 12688
3664 12467
3665 12246
3666 12025
3667 11805
3668 11587
3669 11369
3670 11152
3671 10936
3672 10722
3673 10509
3674 10297
3675 10087
3676 9878
3677 9671
3678 9466
3679 9263
3680 9062
3681 8862
3682 8665
3683 8470
3684 8277
3685 8086
3686 7897
3687 7711
3688 7527
3689 7345
3690 7166
3691 6989
3692 6815
3693 6643
3694 6474
3695 6308
3696 6144
3697 5983
3698 5824
3699 5668
3700 5515
3701 5365
3702 5217
3703 5072
3704 4929
3705 4790
3706 4653
3707 4518
3708 4387
3709 4258
3710 4132
3711 4008
3712 3887
3713 3769
3714 3653
3715 3540
3716 3430
3717 3322
3718 3216
3719 3113
3720 3013
3721 2915
3722 2819
3723 2726
3724 2635
3725 2547
3726 2461
3727 2377
3728 2295
3729 2216
3730 2139
3731 2064
3732 1991
3733 1920
3734 1851
3735 1784
3736 1719
3737 1656
3738 1595
3739 1536
3740 1478
3741 1422
3742 1368
3743 1316
3744 1265
3745 1216
3746 1169
3747 1123
3748 1079
3749 1036
3750 995
3751 955
3752 916
3753 879
3754 842
3755 808
3756 774
3757 742
3758 711
3759 681
3760 652
3761 624
3762 597
3763 571
3764 546
3765 522
3766 499
3767 477
3768 456
3769 435
3770 416
3771 397
3772 379
3773 361
3774 345
3775 329
3776 313
3777 299
3778 285
3779 271
3780 258
3781 246
3782 234
3783 223
3784 212
3785 202
3786 192
3787 182
3788 173
3789 165
3790 156
3791 148
3792 141
3793 134
3794 127
3795 120
3796 114
3797 108
3798 103
3799 97
3800 92
3801 87
3802 83
3803 78
3804 74
3805 70
3806 66
3807 63
3808 59
3809 56
3810 53
3811 50
3812 47
3813 45
3814 42
3815 40
3816 37
3817 35
3818 33
3819 31
3820 30
3821 28
3822 26
3823 25
3824 23
3825 22
3826 21
3827 19
3828 18
3829 17
3830 16
3831 15
3832 14
3833 13
3834 13
3835 12
3836 11
3837 10
3838 10
3839 9
3840 9
3841 8
3842 8
3843 7
3844 7
3845 6
3846 6
3847 5
3848 5
3849 5
3850 4
3851 4
3852 4
3853 4
3854 3
3855 3
3856 3
3857 3
3858 3
3859 2
3860 2
3861 2
3862 2
3863 2
3864 2
3865 2
3866 1
3867 1
3868 1
3869 1
3870 1
3871 1
3872 1
3873 1
3874 1
3875 1
3876 1
3877 1
3878 1
3879 1
3880 1
