// The diaries that the end-to-end tests begin with. A test adds its own lines to one of them.

// One part in one size goes through a revision and its rework. A test's own lines begin at line 35.
pub const three_weeks = """
  material satin cm
  trimming white each
  trimming gold each

  design first
    part skirt
      permanent step cut: 100 satin
      step plumes: 6 white
      step hem
  design golden
    part skirt
      permanent step cut: 100 satin
      step plumes: 6 gold
      step hem
  design short
    part skirt
      permanent step cut: 80 satin

  week 1
  order M 10
  receive 900 satin, 40 white
  approve first
  work skirt M 1-8 cut
  work skirt M 1-5 plumes
  work skirt M 1-2 hem

  week 2
  approve golden

  week 3
  receive 12 gold
  undo skirt M 1-2 hem
  undo skirt M 1-5 plumes damaged 4 white
  work skirt M 1 plumes hem

  """

// Ten skirts are cut, and five have plumes. A test's own lines begin at line 15.
pub const ten_skirts = """
  material cetim cm
  trimming pluma un
  design a
  part saia
  permanent step corte: 150 cetim
  step plumas: 8 pluma
  part capa
  permanent step corte: 50 cetim
  week 1
  order M 10
  receive 2000 cetim, 40 pluma
  approve a
  work saia M 1-10 corte
  work saia M 1-5 plumas

  """

// This follows `ten_skirts`. From line 21 on, all ten are given up, and the first five have 40
// plumes to salvage.
pub const wider_cut = """
  design b
  part saia
  permanent step corte: 160 cetim
  step plumas: 8 pluma
  week 2
  approve b

  """

// Skirts and capes are under way in three sizes. A test's own lines begin at line 27.
pub const three_sizes = """
  material cetim cm
  material forro cm
  trimming pluma un
  design a
  part saia
  permanent step corte: 150 cetim, 10 forro
  for P: 130 cetim
  for G GG: 180 cetim, 20 forro
  step plumas: 8 pluma
  for G: 10 pluma
  part capa
  permanent step corte: 50 cetim
  week 1
  order P 2
  order M 4
  order G 3
  receive 1800 cetim, 100 forro, 60 pluma
  approve a
  work saia P 1-2 corte
  work saia M 1-4 corte
  work saia G 1-3 corte
  work saia P 1 plumas
  work saia M 1-2 plumas
  work saia G 1-2 plumas
  work capa M 1-4 corte
  work capa G 1 corte

  """

// A draft for `three_sizes`, in which only G's plumes change. The amounts for P and M are the same,
// but written another way.
pub const more_plumes_on_g = """
  design b
  part saia
  permanent step corte: 130 cetim
  for M: 10 forro, 150 cetim
  for G: 180 cetim, 20 forro
  step plumas: 12 pluma
  for P M: 8 pluma

  """

// A draft for `three_sizes`, which takes lines 27 to 30.
pub const fitting = """
  design prova
  part saia
  permanent step corte: 190 cetim
  step plumas: 10 pluma

  """

// A draft for `three_sizes`, which drops one part and adds another.
pub const sash_for_cape = """
  design leve
  drop capa
  part faixa
  step nó

  """

// Five outfits in M and two in G are under way. A test's own lines begin at line 22, in week 2.
pub const seven_dancers = """
  material cetim cm
  trimming pluma un
  design a
  part saia
  permanent step corte: 150 cetim
  for G: 180 cetim
  step plumas: 8 pluma
  part capa
  permanent step corte: 50 cetim
  step barra
  week 1
  order M 5
  order G 2
  receive 1000 cetim, 40 pluma
  approve a
  work saia M 1-4 corte
  work saia M 1-4 plumas
  work capa M 1-2 corte barra
  work capa M 4-5 corte
  work saia G 1 corte
  week 2

  """

// Five outfits in M and two in G are ordered, and nothing is approved yet. A test's own lines begin
// at line 15, in week 1.
pub const skirt_and_headdress = """
  material cetim cm
  material tinta g
  trimming pluma un
  design a
  part saia
  permanent step corte: 150 cetim
  step plumas: 8 pluma
  step barra
  part cocar
  step plumas: 4 pluma
  week 1
  order M 5
  order G 2
  receive 2000 cetim, 100 tinta, 60 pluma

  """

// This follows `skirt_and_headdress`, and takes lines 15 to 18.
pub const under_way = """
  approve a
  work saia M 1-4 corte plumas
  work saia M 1-2 barra
  work cocar M 1-5 plumas

  """

// Six skirts are under way, and three have a varnish that seals their embroidery. The design is
// approved for M alone. A test's own lines begin at line 23, in week 1.
pub const varnished = """
  material cetim cm
  trimming pedra un
  trimming pluma un
  design a
  part saia
  permanent step corte: 150 cetim
  step bordado ondas: 20 pedra
  permanent step verniz
  step plumas: 8 pluma
  step barra
  part cocar
  step plumas: 4 pluma
  week 1
  order M 6
  receive 900 cetim, 100 pedra, 40 pluma
  approve a for M
  work saia M 1-6 corte
  work saia M 1-5 bordado
  work saia M 1-3 verniz
  work saia M 1-2 plumas
  work saia M 1 barra
  work cocar M 1-4 plumas

  """

// A draft for `varnished`, which changes the embroidery and takes lines 23 to 29.
pub const new_embroidery = """
  design b
  part saia
  permanent step corte: 150 cetim
  step bordado penas: 25 pedra
  permanent step verniz
  step plumas: 8 pluma
  step barra

  """
