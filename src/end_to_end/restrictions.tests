// The manager's `away`, `rest`, `sits` and `seat` lines.
import server/scenarios
import ./command { run_on, run_on_files, success }

with scenarios

test "those who are away or resting don't play, and are listed" {
  roster = """
    musician Ana Ruiz: flute; leads flute
    musician Ben Cho: flute; leads flute
    musician Voss, Clara: flute
    musician Dev Patel: oboe
    extra Flute: flute
    """

  concert = """
    away Dev Patel
    work Overture: 2p.0.0.0
    rest voss,  CLARA
    rest Ana Ruiz
    work Symphony: 2p.0.0.0
    away ana ruiz
    away Dev Patel
    """

  expect run_on_files(roster, concert) == success("""
    Hire 1 extra:
      Extra 1  Flute  work 1
    Away: Ana Ruiz; Dev Patel

    Work 1: Overture
      flute 1  Ben Cho          principal
      flute 2  Extra 1 (Flute)
      Resting: Voss, Clara

    Work 2: Symphony
      flute 1  Ben Cho      principal
      flute 2  Voss, Clara

    """)
}

test "players keep to their sections, even if that takes a hire" {
  input = """
    musician Pia: violin; leads first-violin; sits first-violin
    musician Rosa: violin; sits first-violin
    musician Sam: violin; sits first-violin
    musician Quinn: violin; leads second-violin; sits second-violin
    musician Uri: violin; sits second-violin
    musician Ben: piccolo; sits flute, oboe
    extra Violin: violin
    work Mozart: 0 - 0 - 2p.2p.0.0.0
    work Mahler: 1[1=picc].0.0.0 - 0 - 4p.1p.0.0.0
    """

  expect run_on(input) == success("""
    Hire 1 extra:
      Extra 1  Violin  work 2

    Work 1: Mozart
      first-violin 1   Pia    principal
      first-violin 2   Rosa
      second-violin 1  Quinn  principal
      second-violin 2  Uri

    Work 2: Mahler
      flute 1          Ben               piccolo
      first-violin 1   Pia               principal
      first-violin 2   Rosa
      first-violin 3   Sam
      first-violin 4   Extra 1 (Violin)
      second-violin 1  Quinn             principal

    """)
}

test "a seat is kept, even if that costs a hire or is outside the player's sections" {
  input = """
    musician Ana: flute, piccolo
    musician Ben: flute
    musician Dev: oboe, flute; sits oboe
    extra Piccolo: piccolo
    work Overture: 2[2=picc].0.0.0
    seat flute 1: Ana
    work Nocturne: 2.0.0.0
    seat fl 1: Dev
    """

  expect run_on(input) == success("""
    Hire 1 extra:
      Extra 1  Piccolo  work 1

    Work 1: Overture
      flute 1  Ana                seated
      flute 2  Extra 1 (Piccolo)  piccolo

    Work 2: Nocturne
      flute 1  Dev  seated
      flute 2  Ana

    """)
}

test "a seated player may walk, by a line that comes after the seat" {
  input = """
    musician Max: trumpet; leads trumpet
    musician Nina: trumpet
    musician Omar: trumpet
    extra Trumpet: trumpet
    away Omar
    work Leonore: 0 - 0.3p[3 off].0.0
    seat trumpet 3: Max
    walk trumpet 3 with trumpet 1-2
    work Pines: 0 - 0.2[2 off].0.0
    seat trumpet 1: Nina
    seat trumpet 2: Nina
    seat trumpet 2: Nina
    walk trumpet 2 with trumpet 1
    """

  expect run_on(input) == success("""
    No extras are needed.
    Away: Omar

    Work 1: Leonore
      trumpet 1  Max   principal, also trumpet 3
      trumpet 2  Nina
      trumpet 3  Max   offstage, seated, also trumpet 1

    Work 2: Pines
      trumpet 1  Nina  seated, also trumpet 2
      trumpet 2  Nina  offstage, seated, also trumpet 1

    """)
}
