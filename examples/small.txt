musician Ana Ruiz: flute; leads flute
musician Max Oduya: trumpet
extra Flute: flute
extra Doubler: flute, piccolo; up to 2

work Overture: 2p[2/picc].0.0.0 - 0.2[2 off].0.0
walk trumpet 2 with trumpet 1
work Nocturne: 3p.0.0.0
