# The regulars. In each section, list them in the order that they sit.
musician Ana Ruiz: flute; leads flute
musician Ben Cho: flute, piccolo
musician Clara Voss: oboe; leads oboe
musician Dev Patel: oboe, english-horn
musician Elif Kaya: clarinet; leads clarinet
musician Femi Ade: clarinet, bass-clarinet
musician Greta Lund: bassoon; leads bassoon
musician Hugo Marsh: bassoon
musician Ines Faria: horn; leads horn
musician Jon Berg: horn
musician Kit Moss: horn; leads horn
musician Lena Wolf: horn
musician Max Oduya: trumpet, cornet; leads trumpet
musician Nina Petrov: trumpet, cornet
musician Omar Said: timpani, percussion; leads timpani
musician Pia Novak: violin; leads first-violin
musician Quinn Hale: violin; leads second-violin
musician Rosa Lima: violin
musician Sam Ito: violin
musician Tess Young: violin
musician Uri Levi: violin
musician Vera Kuhn: violin, mandolin
musician Will Grant: viola; leads viola
musician Xia Chen: viola
musician Yusuf Demir: cello; leads cello
musician Zoë Blanc: cello
musician Abe Stone: double-bass; leads double-bass

# The kinds of extras that can be booked.
extra Flute: flute
extra Flute and piccolo: flute, piccolo
extra Bassoon and contra: bassoon, contrabassoon; up to 1
extra Horn: horn
extra Trumpet: trumpet
extra Principal trombone: trombone; leads trombone; up to 1
extra Trombone: trombone
extra Bass trombone: trombone, bass-trombone
extra Tuba: tuba
extra Percussion: percussion
extra Percussion and keyboard: percussion, piano, celesta; up to 1
extra Keyboard: piano, celesta, organ
extra Harp: harp
extra Violin: violin
extra Viola: viola
extra Cello: cello
extra Double bass: double-bass
