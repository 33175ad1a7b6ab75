# Seat, row 5
τόπος Εἰουδέων τῶν καὶ θεο-
σ̣εβ[ίων ---]

# Statue base
[L(ucio) Aur]elio Aug(usti) lib(erto) panto-
[mimo] tempoṛis [c.5]us
- - - - - -
