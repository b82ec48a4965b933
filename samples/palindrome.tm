start take
limit 10000

rule take a -> _ R has_a
rule take b -> _ R has_b
rule take _ -> _ S accept
rule has_a a -> a R has_a
rule has_a b -> b R has_a
rule has_a _ -> _ L want_a
rule has_b a -> a R has_b
rule has_b b -> b R has_b
rule has_b _ -> _ L want_b
rule want_a a -> _ L back
rule want_a b -> b S reject
rule want_a _ -> _ S accept
rule want_b a -> a S reject
rule want_b b -> _ L back
rule want_b _ -> _ R want_b
rule back a -> a L back
rule back b -> b L back
rule back _ -> _ R take

example _ -> accept
example abba -> accept
example abbabaababba -> accept
example abab -> reject
example aba -> accept
