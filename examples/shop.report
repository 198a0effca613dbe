8 rules, 6 links kept, 6 dropped.

Not certified to finish. 1 possible loop:
  hold-for-review -> never-hold-vips -> hold-for-review

4 competing pairs:

  flag-big-orders and vip-discount
    Starting from: total is 500, status is new, tagged vip, not tagged big
      flag-big-orders first: tagged big
      vip-discount first: not tagged big

  flag-big-orders and redeem-coupon
    Starting from: total is 500, status is new, not tagged big, tagged coupon
      flag-big-orders first: tagged big
      redeem-coupon first: not tagged big

  vip-discount and redeem-coupon
    Starting from: total is 100, status is new, tagged vip, tagged coupon
      vip-discount first: total is 85
      redeem-coupon first: total is 85.50

  ship-paid-orders and send-receipt
    Starting from: not held, total is 100, status is paid
      send-receipt first: email receipt (total is 100) is sent once
      ship-paid-orders first: that doesn't happen

These priorities would settle every pair:
  priority redeem-coupon before flag-big-orders
  priority vip-discount before redeem-coupon
  priority ship-paid-orders before send-receipt
Check that each gives the result you want. If not, add the opposite one and run again.
