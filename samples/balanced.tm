start take
limit 10000

rule take a -> _ R right
rule take b -> b S reject
rule take _ -> _ S accept
rule right a -> a R right
rule right b -> b R right
rule right _ -> _ L want_b
rule want_b a -> a S reject
rule want_b b -> _ L back
rule want_b _ -> _ S accept
rule back a -> a L back
rule back b -> b L back
rule back _ -> _ R take

example _ -> accept
example aabb -> accept
example abb -> reject
example aba -> reject

goal a^n b^n -> accept
goal $w -> reject
tapes ab 8
