start right
limit 10000

rule right 0 -> 0 R right
rule right 1 -> 1 R right
rule right _ -> _ L carry
rule carry 0 -> 1 S halt
rule carry 1 -> 0 L carry

example 0 -> halt 1
example 1011 -> halt 1100
example 111 -> halt 1000
