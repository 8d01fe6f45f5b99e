1 151632665
2 37908166
3 6318028
4 789753
5 78975
6 6581
7 470
8 29
9 2
393 1
394 1
395 1
396 1
397 1
398 2
399 2
400 2
401 3
402 3
403 4
404 4
405 5
406 6
407 7
408 9
409 10
410 12
411 14
412 16
413 19
414 22
415 25
416 29
417 33
418 38
419 44
420 50
421 57
422 65
423 74
424 84
425 95
426 107
427 120
428 135
429 151
430 168
431 187
432 208
433 231
434 255
435 281
436 310
437 340
438 373
439 408
440 445
441 484
442 526
443 570
444 616
445 664
446 715
447 768
448 823
449 879
450 938
451 998
452 1060
453 1123
454 1188
455 1253
456 1319
457 1385
458 1452
459 1518
460 1584
461 1650
462 1714
463 1777
464 1838
465 1898
466 1955
467 2009
468 2060
469 2109
470 2154
471 2195
472 2232
473 2265
474 2294
475 2318
476 2337
477 2352
478 2362
479 2367
480 2367
481 2362
482 2352
483 2337
484 2318
485 2294
486 2266
487 2233
488 2197
489 2156
490 2112
491 2065
492 2015
493 1961
494 1906
495 1848
496 1789
497 1727
498 1665
499 1602
500 1537
501 1473
502 1408
503 1344
504 1280
505 1217
506 1154
507 1093
508 1032
509 974
510 916
511 861
512 807
513 755
514 705
515 657
516 611
517 568
518 526
519 486
520 449
521 414
522 380
523 349
524 320
525 292
526 267
527 243
528 221
529 200
530 182
531 164
532 148
533 133
534 120
535 108
536 96
537 86
538 77
539 68
540 61
541 54
542 48
543 42
544 37
545 33
546 29
547 25
548 22
549 19
550 17
551 15
552 13
553 11
554 10
555 8
556 7
557 6
558 5
559 5
560 4
561 3
562 3
563 2
564 2
565 2
566 2
567 1
568 1
569 1
570 1
571 1
572 1
