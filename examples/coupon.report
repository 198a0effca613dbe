2 rules, 0 links kept, 0 dropped.

Certified to finish: no cycle of triggers can keep going.

1 competing pair:

  vip-discount and coupon
    Starting from: total is 100, tagged paid
      vip-discount first: total is 85
      coupon first: total is 85.50

These priorities would settle every pair:
  priority vip-discount before coupon
Check that each gives the result you want. If not, add the opposite one and run again.
