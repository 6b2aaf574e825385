And Andromeda
α    0.14  29.1  2.1 Alpheratz
δ    0.66  30.9  3.3
β    1.16  35.6  2.1 Mirach
γ    2.06  42.3  2.1 Almach
α-δ-β-γ

Aqr Aquarius
ε   20.79  -9.5  3.8
β   21.53  -5.6  2.9 Sadalsuud
α   22.10  -0.3  2.9 Sadalmelik
ζ   22.48   0.0  3.7
λ   22.88  -7.6  3.7
δ   22.91 -15.8  3.3 Skat
ε-β-α-ζ-λ-δ

Aql Aquila
α   19.85   8.9  0.8 Altair
γ   19.77  10.6  2.7 Tarazed
ζ   19.09  13.9  3.0
δ   19.42   3.1  3.4
λ   19.10  -4.9  3.4
θ   20.19  -0.8  3.2
α-γ-ζ-δ-θ-α δ-λ

Ari Aries
α    2.12  23.5  2.0 Hamal
β    1.91  20.8  2.6 Sheratan
41   2.83  27.3  3.6
β-α-41

Aur Auriga
α    5.28  46.0  0.1 Capella
β    5.99  44.9  1.9 Menkalinan
θ    6.00  37.2  2.6
ι    4.95  33.2  2.7
α-β-θ-ι-α

Boo Boötes
α   14.26  19.2  0.0 Arcturus
ε   14.75  27.1  2.4 Izar
δ   15.26  33.3  3.5
β   15.03  40.4  3.5 Nekkar
γ   14.53  38.3  3.0 Seginus
ρ   14.53  30.4  3.6
η   13.91  18.4  2.7 Muphrid
η-α-ε-δ-β-γ-ρ-α

Cnc Cancer
β    8.28   9.2  3.5
δ    8.74  18.2  3.9
ι    8.78  28.8  4.0
α    8.97  11.9  4.3 Acubens
β-δ-ι δ-α

CMa Canis Major
α    6.75 -16.7 -1.5 Sirius
β    6.38 -18.0  2.0 Mirzam
δ    7.14 -26.4  1.8 Wezen
ε    6.98 -29.0  1.5 Adhara
η    7.40 -29.3  2.4 Aludra
β-α-δ-ε δ-η

CMi Canis Minor
α    7.66   5.2  0.4 Procyon
β    7.45   8.3  2.9 Gomeisa
α-β

Cap Capricornus
α   20.30 -12.5  3.6 Algedi
β   20.35 -14.8  3.1 Dabih
ω   20.86 -26.9  4.1
ζ   21.44 -22.4  3.7
δ   21.78 -16.1  2.9
α-β-ω-ζ-δ-α

Car Carina
α    6.40 -52.7 -0.7 Canopus
ε    8.38 -59.5  1.9 Avior
ι    9.28 -59.3  2.2
θ   10.72 -64.4  2.8
β    9.22 -69.7  1.7 Miaplacidus
α-ε-ι-θ-β

Cas Cassiopeia
β    0.15  59.1  2.3 Caph
α    0.68  56.5  2.2 Schedar
γ    0.95  60.7  2.2
δ    1.43  60.2  2.7 Ruchbah
ε    1.91  63.7  3.4
β-α-γ-δ-ε

Cen Centaurus
α   14.66 -60.8 -0.3
β   14.06 -60.4  0.6 Hadar
ε   13.66 -53.5  2.3
γ   12.69 -49.0  2.2
ζ   13.93 -47.3  2.5
η   14.59 -42.2  2.3
θ   14.11 -36.4  2.1 Menkent
ι   13.34 -36.7  2.7
α-β-ε-γ ε-ζ-θ-ι ζ-η

Cep Cepheus
α   21.31  62.6  2.5 Alderamin
β   21.48  70.6  3.2 Alfirk
γ   23.66  77.6  3.2 Errai
ι   22.83  66.2  3.5
ζ   22.18  58.2  3.4
α-β-γ-ι-ζ-α

Cet Cetus
α    3.04   4.1  2.5 Menkar
γ    2.72   3.2  3.5
ζ    1.86 -10.3  3.7
τ    1.73 -15.9  3.5
β    0.73 -18.0  2.0 Diphda
ι    0.32  -8.8  3.6
η    1.14 -10.2  3.5
α-γ-ζ-τ-β-ι-η-ζ

CrB Corona Borealis
θ   15.55  31.4  4.1
β   15.46  29.1  3.7
α   15.58  26.7  2.2 Alphecca
γ   15.71  26.3  3.8
ε   15.96  26.9  4.1
θ-β-α-γ-ε

Crv Corvus
γ   12.26 -17.5  2.6 Gienah
δ   12.50 -16.5  2.9 Algorab
β   12.57 -23.4  2.6
ε   12.17 -22.6  3.0
γ-δ-β-ε-γ

Cru Crux
α   12.44 -63.1  0.8 Acrux
β   12.80 -59.7  1.3 Mimosa
γ   12.52 -57.1  1.6 Gacrux
δ   12.25 -58.7  2.8
α-γ β-δ

Cyg Cygnus
α   20.69  45.3  1.3 Deneb
γ   20.37  40.3  2.2 Sadr
β   19.51  28.0  3.1 Albireo
δ   19.75  45.1  2.9
ε   20.77  34.0  2.5
ζ   21.22  30.2  3.2
α-γ-β δ-γ-ε-ζ

Dra Draco
γ   17.94  51.5  2.2 Eltanin
β   17.51  52.3  2.8 Rastaban
ξ   17.89  56.9  3.7
δ   19.21  67.7  3.1
ζ   17.15  65.7  3.2
η   16.40  61.5  2.7
ι   15.42  59.0  3.3
α   14.07  64.4  3.7 Thuban
ξ-γ-β-ξ-δ-ζ-η-ι-α

Eri Eridanus
β    5.13  -5.1  2.8 Cursa
γ    3.97 -13.5  3.0 Zaurak
δ    3.72  -9.8  3.5
η    2.94  -8.9  3.9
τ⁴   3.33 -21.8  3.7
υ⁴   4.30 -33.8  3.6
θ    2.97 -40.3  2.9 Acamar
α    1.63 -57.2  0.5 Achernar
β-γ-δ-η-τ⁴-υ⁴-θ-α

Gem Gemini
α    7.58  31.9  1.6 Castor
β    7.76  28.0  1.1 Pollux
δ    7.34  22.0  3.5 Wasat
γ    6.63  16.4  1.9 Alhena
ε    6.73  25.1  3.0
μ    6.38  22.5  2.9
μ-ε-α-β-δ-γ

Gru Grus
α   22.14 -47.0  1.7 Alnair
β   22.71 -46.9  2.1
γ   21.90 -37.4  3.0
α-β-γ

Her Hercules
α   17.24  14.4  3.4 Rasalgethi
β   16.50  21.5  2.8 Kornephoros
ζ   16.69  31.6  2.8
η   16.71  38.9  3.5
π   17.25  36.8  3.2
ε   17.00  30.9  3.9
δ   17.25  24.8  3.1
μ   17.77  27.7  3.4
α-β-ζ-η-π-ε-δ-μ ζ-ε

Hya Hydra
ζ    8.92   5.9  3.1
ι    9.66  -1.1  3.9
α    9.46  -8.7  2.0 Alphard
ν   10.83 -16.2  3.1
ξ   11.55 -31.9  3.5
γ   13.32 -23.2  3.0
π   14.11 -26.7  3.3
ζ-ι-α-ν-ξ-γ-π

Leo Leo
α   10.14  12.0  1.4 Regulus
η   10.12  16.8  3.5
γ   10.33  19.8  2.0 Algieba
ζ   10.28  23.4  3.4
μ    9.88  26.0  3.9
ε    9.76  23.8  3.0
δ   11.24  20.5  2.6 Zosma
β   11.82  14.6  2.1 Denebola
θ   11.24  15.4  3.3
ε-μ-ζ-γ-η-α-θ-β-δ-γ

Lib Libra
α   14.85 -16.0  2.7
β   15.28  -9.4  2.6
γ   15.59 -14.8  3.9
σ   15.07 -25.3  3.3
σ-α-β-γ-α

Lyr Lyra
α   18.62  38.8  0.0 Vega
ζ   18.75  37.6  4.3
β   18.83  33.4  3.5 Sheliak
γ   18.98  32.7  3.3 Sulafat
δ   18.91  36.9  4.3
α-ζ-β-γ-δ-ζ

Oph Ophiuchus
α   17.58  12.6  2.1 Rasalhague
κ   16.96   9.4  3.2
δ   16.24  -3.7  2.7
ζ   16.62 -10.6  2.6
η   17.17 -15.7  2.4 Sabik
ν   17.98  -9.8  3.3
β   17.72   4.6  2.8 Cebalrai
θ   17.37 -25.0  3.3
α-κ-δ-ζ-η-ν-β-α η-θ

Ori Orion
α    5.92   7.4  0.5 Betelgeuse
γ    5.42   6.3  1.6 Bellatrix
δ    5.53  -0.3  2.2 Mintaka
ε    5.60  -1.2  1.7 Alnilam
ζ    5.68  -1.9  1.8 Alnitak
κ    5.80  -9.7  2.1 Saiph
β    5.24  -8.2  0.1 Rigel
α-γ-δ-ε-ζ-α δ-β-κ-ζ

Pav Pavo
α   20.43 -56.7  1.9 Peacock
β   20.75 -66.2  3.4
η   17.76 -64.7  3.6
α-β-η

Peg Pegasus
α   23.08  15.2  2.5 Markab
β   23.06  28.1  2.4 Scheat
δ    0.14  29.1  2.1 Alpheratz
γ    0.22  15.2  2.8 Algenib
ζ   22.69  10.8  3.4 Homam
θ   22.17   6.2  3.5
ε   21.74   9.9  2.4 Enif
η   22.72  30.2  2.9 Matar
ε-θ-ζ-α-β-δ-γ-α β-η

Per Perseus
γ    3.08  53.5  2.9
α    3.41  49.9  1.8 Mirfak
δ    3.72  47.8  3.0
ε    3.96  40.0  2.9
ζ    3.90  31.9  2.9
β    3.14  41.0  2.1 Algol
γ-α-δ-ε-ζ α-β

Psc Pisces
γ   23.29   3.3  3.7
ω   23.99   6.9  4.0
ε    1.05   7.9  4.3
α    2.03   2.8  3.8 Alrescha
η    1.52  15.3  3.6
γ-ω-ε-α-η

PsA Piscis Austrinus
α   22.96 -29.6  1.2 Fomalhaut
ε   22.68 -27.0  4.2
β   22.53 -32.3  4.3
α-ε-β-α

Sgr Sagittarius
γ   18.10 -30.4  3.0 Alnasl
δ   18.35 -29.8  2.7
ε   18.40 -34.4  1.8
λ   18.47 -25.4  2.8
φ   18.76 -27.0  3.2
σ   18.92 -26.3  2.1 Nunki
τ   19.12 -27.7  3.3
ζ   19.04 -29.9  2.6 Ascella
γ-δ-λ-φ-σ-τ-ζ-ε-γ

Sco Scorpius
β   16.09 -19.8  2.6 Acrab
δ   16.01 -22.6  2.3 Dschubba
π   15.98 -26.1  2.9
α   16.49 -26.4  1.0 Antares
ε   16.84 -34.3  2.3
ζ   16.91 -42.4  3.6
θ   17.62 -43.0  1.9 Sargas
κ   17.71 -39.0  2.4
λ   17.56 -37.1  1.6 Shaula
β-δ-π δ-α-ε-ζ-θ-κ-λ

Ser Serpens
β   15.77  15.4  3.7
δ   15.58  10.5  3.8
α   15.74   6.4  2.6 Unukalhai
μ   15.83  -3.4  3.5
β-δ-α-μ

Tau Taurus
α    4.60  16.5  0.9 Aldebaran
β    5.44  28.6  1.7 Elnath
ζ    5.63  21.1  3.0
γ    4.33  15.6  3.6
ε    4.48  19.2  3.5
λ    4.01  12.5  3.4
η    3.79  24.1  2.9 Alcyone
ζ-α-γ-ε-β γ-λ

UMa Ursa Major
α   11.06  61.8  1.8 Dubhe
β   11.03  56.4  2.4 Merak
γ   11.90  53.7  2.4 Phecda
δ   12.26  57.0  3.3 Megrez
ε   12.90  56.0  1.8 Alioth
ζ   13.40  54.9  2.2 Mizar
η   13.79  49.3  1.9 Alkaid
η-ζ-ε-δ-α-β-γ-δ

UMi Ursa Minor
α    2.53  89.3  2.0 Polaris
β   14.85  74.2  2.1 Kochab
γ   15.35  71.8  3.0 Pherkad
β-γ

Vel Vela
γ    8.16 -47.3  1.8
δ    8.75 -54.7  2.0
κ    9.37 -55.0  2.5
μ   10.78 -49.4  2.7
λ    9.13 -43.4  2.2 Suhail
γ-δ-κ-μ-λ-γ

Vir Virgo
α   13.42 -11.2  1.0 Spica
γ   12.69  -1.4  2.7 Porrima
δ   12.93   3.4  3.4
ε   13.04  11.0  2.8 Vindemiatrix
ζ   13.58  -0.6  3.4
β   11.84   1.8  3.6
109 14.77   1.9  3.7
β-γ-α-ζ-δ-γ δ-ε ζ-109
