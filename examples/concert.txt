work Beethoven: Leonore Overture No. 3: 2p.2p.2p.2p - 4p.3p[3 off].3p[3=btbn].0 - 1p timp - 4p.3p.2p.2p.1p
walk trumpet 3 with trumpet 2

work Ravel: Mother Goose Suite: 2p[2/picc].2p[2/eh].2p.2p[2/cbn] - 2p.0.0.0 - 1p timp, 2 perc, 1 harp, 1 cel - 4p.3p.2p.2p.1p

work Dvořák: Carnival Overture: 3p[3=picc].2p[2/eh].2p.2p - 4p.2p.3p[3=btbn].1 - 1p timp, 3 perc, 1 harp - 4p.4p.2p.2p.1p
