start choose
limit 10000

rule choose b -> _ S A
rule choose c -> 0 S count
rule choose m -> _ S march
rule choose r -> _ S ping
rule A _ -> 1 R B
rule A 1 -> 1 L B
rule B _ -> 1 L A
rule B 1 -> _ L C
rule C _ -> 1 R halt
rule C 1 -> 1 L D
rule D _ -> 1 R D
rule D 1 -> _ R A
rule count 0 -> 1 R return
rule count 1 -> 0 L count
rule count _ -> 1 R return
rule return 0 -> 0 R return
rule return _ -> _ L count
rule march _ -> 0 R glance
rule march 0 -> 1 R march
rule glance _ -> _ L march
rule ping _ -> _ R pong
rule pong _ -> 1 L ping
rule pong 1 -> _ L ping

example b -> halt 1_111111111111
example r -> endless
example m -> endless
example c -> endless
