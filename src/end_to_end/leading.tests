// Who has the principal chairs.
import server/scenarios
import ./command { run_on, success }

with scenarios

test "the first on the roster leads, though they could have played the piccolo" {
  input = """
    musician Ana: flute, piccolo; leads flute
    musician Ben: flute; leads flute
    musician Clara: flute, piccolo
    work Overture: 2p[2=picc].0.0.0
    """

  expect run_on(input) == success("""
    No extras are needed.

    Work 1: Overture
      flute 1  Ana    principal
      flute 2  Clara  piccolo

    """)
}

test "the first on the roster is passed over just in the work where leading would cost a hire" {
  input = """
    musician Ana: flute, piccolo; leads flute
    musician Ben: flute; leads flute
    extra Piccolo: piccolo
    work Overture: 2p[2=picc].0.0.0
    work Nocturne: 2p.0.0.0
    """

  expect run_on(input) == success("""
    No extras are needed.

    Work 1: Overture
      flute 1  Ben  principal
      flute 2  Ana  piccolo

    Work 2: Nocturne
      flute 1  Ana  principal
      flute 2  Ben

    """)
}

test "the senior leader of the seconds leads them, and the junior joins the firsts" {
  input = """
    musician Pia: violin; leads first-violin
    musician Quinn: violin; leads second-violin
    musician Rosa: violin; leads second-violin
    musician Sam: violin
    work Serenade: 0 - 0 - 2p.2p.0.0.0
    """

  expect run_on(input) == success("""
    No extras are needed.

    Work 1: Serenade
      first-violin 1   Pia    principal
      first-violin 2   Rosa
      second-violin 1  Quinn  principal
      second-violin 2  Sam

    """)
}

test "the line leaves out anyone who's absent or lacks an instrument, and a seat overrides it" {
  input = """
    musician Dev: flute, piccolo; leads flute
    musician Ana: flute; leads flute
    musician Ben: flute, piccolo; leads flute
    musician Clara: flute, piccolo; leads flute
    away Dev
    work Overture: 2p[1/picc].0.0.0
    work Concerto: 2p.0.0.0
    rest Ana
    work Symphony: 2p.0.0.0
    seat flute 1: Clara
    """

  expect run_on(input) == success("""
    No extras are needed.
    Away: Dev

    Work 1: Overture
      flute 1  Ben  principal, flute/piccolo
      flute 2  Ana

    Work 2: Concerto
      flute 1  Ben    principal
      flute 2  Clara
      Resting: Ana

    Work 3: Symphony
      flute 1  Clara  principal, seated
      flute 2  Ana

    """)
}

test "someone who has a seat or an earlier principal chair goes to the back of the line" {
  input = """
    musician Max: trumpet; leads trumpet
    musician Nina: trumpet; leads trumpet
    musician Omar: trumpet
    work Leonore: 0 - 0.3p[3 off].0.0
    seat trumpet 3: Max
    walk trumpet 3 with trumpet 1
    work Pines: 0 - 0.3p[3 off].0.0
    seat trumpet 3: Max
    walk trumpet 3 with trumpet 1
    rest Nina
    work Fanfare: 0 - 0.3[1p, 3p off].0.0
    walk trumpet 3 with trumpet 1
    """

  expect run_on(input) == success("""
    No extras are needed.

    Work 1: Leonore
      trumpet 1  Nina  principal
      trumpet 2  Omar
      trumpet 3  Max   offstage, seated

    Work 2: Pines
      trumpet 1  Max   principal, also trumpet 3
      trumpet 2  Omar
      trumpet 3  Max   offstage, seated, also trumpet 1
      Resting: Nina

    Work 3: Fanfare
      trumpet 1  Max   principal
      trumpet 2  Omar
      trumpet 3  Nina  principal, offstage

    """)
}

test "an extra only leads if no regular can" {
  input = """
    musician Kit: horn; leads horn
    musician Lea: horn
    extra Guest: horn; leads horn
    work Trio: 0 - 3[3p].0.0.0
    work Nocturne: 0 - 2p.0.0.0
    rest Kit
    """

  expect run_on(input) == success("""
    Hire 1 extra:
      Extra 1  Guest  works 1, 2

    Work 1: Trio
      horn 1  Lea
      horn 2  Extra 1 (Guest)
      horn 3  Kit              principal

    Work 2: Nocturne
      horn 1  Extra 1 (Guest)  principal
      horn 2  Lea
      Resting: Kit

    """)
}

test "who leads comes before keeping an extra out of a work" {
  input = """
    musician Ana: flute, piccolo; leads flute
    musician Ben: flute; leads flute
    extra Flute: flute
    extra Doubler: flute, piccolo
    work Symphony: 3p[3/picc].0.0.0
    work Encore: 2p[2=picc].0.0.0
    """

  expect run_on(input) == success("""
    Hire 1 extra:
      Extra 1  Doubler  works 1, 2

    Work 1: Symphony
      flute 1  Ana                principal
      flute 2  Ben
      flute 3  Extra 1 (Doubler)  flute/piccolo

    Work 2: Encore
      flute 1  Ana                principal
      flute 2  Extra 1 (Doubler)  piccolo

    """)
}

test "who leads comes before saving a walk" {
  input = """
    musician Max: trumpet, cornet; leads trumpet
    musician Nina: trumpet; leads trumpet
    musician Omar: trumpet, cornet
    work Suite: 0 - 0.3p[2=crt, 3=crt off].0.0
    walk trumpet 3 with trumpet 2
    """

  expect run_on(input) == success("""
    No extras are needed.

    Work 1: Suite
      trumpet 1  Max   principal
      trumpet 2  Omar  cornet, also trumpet 3
      trumpet 3  Omar  cornet, offstage, also trumpet 2

    """)
}
