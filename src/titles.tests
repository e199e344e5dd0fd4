test "real titles have colons, dots and numbers in them" {
  expect not has_shorthand(
    each(
      "Beethoven: Leonore Overture No. 3",
      "Beethoven: Op. 18, No. 1, mvt. 3",
      "Beethoven: Op.18 No.1 mvt.3",
      "Mahler: 2. Sinfonie, 1. Satz, 2. Fassung",
      "Bruckner: 0. Sinfonie",
      "Bruckner: Symphony No. 0",
      "Tchaikovsky: 1812",
      "Haydn: Hob. I:104",
      "J. S. Bach: BWV 244.2",
      "Janáček: 1.X.1905",
      "Cage: 0'00\"",
      "Gala, 31.12.2027, 20:00",
      "0",
    )
  )
}

test "counts are found in any publisher's shorthand" {
  expect has_shorthand(
    each(
      "2.2.2.2",
      "A: winds 2 p . 2 p . 2 p . 2 p, brass",
      "A: 2p[2/picc].2[1p, 2/eh off].2[2 off].2",
      "A: *3.*3.+3.*3",
      "A: 2+picc.2+eh.2.2",
      "A: 3[1.2.picc].2[1.eh].2[1.bcl].2",
      "A: 2(II=picc).2(II=cor anglais).2.2",
      "B: A: 0 - brass",
    )
  )
}
