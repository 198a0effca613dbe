field total: number
tags paid

rule vip-discount when paid changes if tagged paid then discount total by 10%
rule coupon when paid changes if tagged paid then discount total by 5
