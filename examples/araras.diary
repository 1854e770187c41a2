# The Macaws' wing (Ala das Araras): 300 outfits in sizes P, M and G, made in six weeks.
# An outfit is a skirt (saia), a headdress (cocar) and a back piece (costeiro).

material cetim cm
material linha m
material arame cm
material cola g
trimming galão cm
trimming pedra un
trimming pluma-azul un
trimming pluma-ouro un

design arara-azul
  part saia
    permanent step corte: 150 cetim
    step costura: 12 linha
    step bordado ondas: 200 galão, 5 linha
    step barra: 4 linha
  part cocar
    permanent step armação: 120 arame
    permanent step forro: 40 cetim, 30 cola
    step pedraria: 24 pedra
    step plumas: 8 pluma-azul
  part costeiro
    permanent step armação leque: 400 arame
    permanent step forro: 90 cetim, 50 cola
    step plumas: 20 pluma-azul

week 1
order P 80
order M 140
order G 80
receive 70000 cetim, 8000 linha, 110000 arame, 30000 cola
receive 60000 galão, 7200 pedra, 4000 pluma-azul
approve arara-azul
work saia P 1-80 corte costura
work saia M 1-140 corte costura
work saia P 1-50 bordado barra
work saia M 1-40 bordado barra
work cocar P 1-80 armação forro pedraria
work cocar M 1-140 armação forro
work cocar P 1-45 plumas
work cocar M 1-30 pedraria plumas
work costeiro P 1-60 armação forro
work costeiro M 1-40 armação forro
work costeiro P 1-40 plumas
work costeiro M 1-25 plumas

# Blue plumes vanish under the avenue's lights, so the headdress goes gold.
design cocar-dourado
  part cocar
    permanent step armação: 120 arame
    permanent step forro: 40 cetim, 30 cola
    step pedraria: 24 pedra
    step plumas: 10 pluma-ouro

week 2
approve cocar-dourado
work saia G 1-80 corte
work saia M 41-70 bordado
work cocar M 31-140 pedraria

# At rehearsal the fans knocked into each other. They become wings, and the braid follows them.
design asas
  part saia
    permanent step corte: 150 cetim
    step costura: 12 linha
    step bordado penas: 180 galão, 5 linha
    step barra: 4 linha
  part costeiro
    permanent step armação asa: 320 arame
    permanent step forro: 70 cetim, 40 cola
    step plumas: 16 pluma-azul

week 3
receive 2200 pluma-ouro
undo cocar P 1-45 plumas damaged 22 pluma-azul
work cocar P 1-80 plumas
approve asas

week 4
receive 70000 arame
undo cocar M 1-30 plumas damaged 9 pluma-azul
undo costeiro P 1-40 plumas damaged 61 pluma-azul
discard costeiro P 1-60
undo saia P 1-50 barra
undo saia P 1-50 bordado damaged 900 galão
work saia P 1-80 bordado barra
work cocar M 1-140 plumas
work costeiro P 1-80 armação forro plumas
work saia M 71-140 bordado barra
work costeiro M 41-140 armação

week 5
receive 18000 cetim
undo costeiro M 1-25 plumas damaged 34 pluma-azul
discard costeiro M 1-40
undo saia M 1-40 barra
undo saia M 1-70 bordado damaged 1500 galão
work saia M 1-70 bordado barra
work costeiro M 1-40 armação
work costeiro M 1-140 forro plumas
work saia G 1-80 costura
work cocar G 1-80 armação forro pedraria

# One more idea, which nobody has dared to approve.
design mais-brilho
  part cocar
    permanent step armação: 120 arame
    permanent step forro: 40 cetim, 30 cola
    step pedraria: 36 pedra
    step plumas: 10 pluma-ouro

week 6
receive 800 pluma-ouro, 926 pluma-azul
work saia G 1-80 bordado barra
work cocar G 1-80 plumas
work costeiro G 1-80 armação forro plumas

# At the last fitting, the G skirts looked short. This is a draft too.
design prova
  part saia
    permanent step corte: 150 cetim
      for G: 180 cetim
    step costura: 12 linha
    step bordado penas: 180 galão, 5 linha
    step barra: 4 linha
