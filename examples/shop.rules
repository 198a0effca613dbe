# A small shop's automations, with one loop and some pairs whose order matters.
field total: number
field status: new, paid, shipped, canceled
tags vip, big, coupon

rule flag-big-orders
  when total changes
  if total >= 500
  then tag big

rule hold-for-review
  when big or held changes
  if tagged big and not held
  then hold

rule never-hold-vips
  when held changes
  if held and tagged vip
  then release

rule vip-discount
  when status changes
  if status is new and tagged vip
  then discount total by 10%

rule redeem-coupon
  when status changes
  if status is new and tagged coupon
  then discount total by 5, untag coupon

rule ship-paid-orders
  when status changes
  if status is paid and not held
  then set status to shipped

rule send-receipt
  when status changes
  if status is paid
  then email receipt (total)

rule send-tracking
  when status changes
  if status is shipped
  then email tracking
