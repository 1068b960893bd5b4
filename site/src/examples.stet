// The tunes that come with the page. The waltz was written for it, and the rest are centuries old.
import ./sheet { Sheet }

pub const minuet = Sheet {
  title: "Minuet in G",
  tempo: 132,
  shortest: 5,
  text: """
    D5/4 G4/8 A4 B4 C5 | D5/4 G4 G4 | E5 C5/8 D5 E5 F#5 | G5/4 G4 G4 ; |
    C5 D5/8 C5 B4 A4 | B4/4 C5/8 B4 A4 G4 | F#4/4 G4/8 A4 B4 G4 | A4/2. ; |
    D5/4 G4/8 A4 B4 C5 | D5/4 G4 G4 | E5 C5/8 D5 E5 F#5 | G5/4 G4 G4 ; |
    C5 D5/8 C5 B4 A4 | B4/4 C5/8 B4 A4 G4 | A4/4 B4/8 A4 G4 F#4 | G4/2. ; |
    B5/4 G5/8 A5 B5 G5 | A5/4 D5/8 E5 F#5 D5 | G5/4 E5/8 F#5 G5 D5 |
    C#5/4 B4/8 C#5 A4/4 ; | A4/8 B4 C#5 D5 E5 F#5 | G5/4 F#5 E5 |
    F#5 A4 C#5 | D5/2. ; | D5/4 G4/8 F#4 G4/4 | E5 G4/8 F#4 G4/4 |
    D5 C5 B4 | A4/8 G4 F#4 G4 A4/4 ; | D4/8 E4 F#4 G4 A4 B4 |
    C5/4 B4 A4 | B4/8 D5 G4/4 F#4 | G4/2. |
    """,
}

const invention = Sheet {
  title: "Bach’s Invention No. 1",
  tempo: 66,
  shortest: 7,
  text: """
    R/16 C4 D4 E4 F4 D4 E4 C4 G4/8 C5 B4 C5 |
    D5/16 G4 A4 B4 C5 A4 B4 G4 D5/8 G5 F5 G5 |
    E5/16 A5 G5 F5 E5 G5 F5 A5 G5 F5 E5 D5 C5 E5 D5 F5 |
    E5 D5 C5 B4 A4 C5 B4 D5 C5 B4 A4 G4 F#4 A4 G4 B4 |
    A4/8 D4 C5/8. D5/16 B4 A4 G4 F#4 E4 G4 F#4 A4 |
    G4 B4 A4 C5 B4 D5 C5 E5 D5 B4/32 C5 D5/16 G5 B4/8 A4/16 G4 |
    G4/4
    """,
}

const waltz = Sheet {
  title: "Looking-Glass Waltz",
  tempo: 152,
  shortest: 6,
  text: """
    A4/8 B4 C5/4 E5 | D5/4. C5/8 B4/4 | C5/8 D5 E5/4 G5 |
    F5/4. E5/8 D5/4 | A5/8 G5 F5/4 D5 | E5/4. F5/8 G5/4 | E5/2 R/4 |
    A4/8 B4 C5/4 E5 | D5/4. C5/8 B4/4 | E5/8 D5 C5/4 A4 |
    B4/4. C5/8 D5/4 | G#4/2 R/4 |
    A4/4 B4 C5~ | C5 E5/2 | D5/2. | C5/4 B4/2 | A4/2. |
    """,
}

const ode = Sheet {
  title: "Ode to Joy",
  tempo: 132,
  shortest: 5,
  text: """
    E4/4 E F G | G F E D | C C D E | E/4. D/8 D/2 ; |
    E4/4 E F G | G F E D | C C D E | D/4. C/8 C/2 ; |
    D4/4 D E C | D E/8 F E/4 C | D E/8 F E/4 D | C D G3/2 ; |
    E4/4 E F G | G F E D | C C D E | D/4. C/8 C/2 |
    """,
}

const round = Sheet {
  title: "Frère Jacques",
  tempo: 120,
  shortest: 3,
  text: """
    F4/4 G A F ; | F G A F ; | A Bb C5/2 ; | A4/4 Bb C5/2 ; |
    C5/8 D C Bb4 A/4 F ; | C5/8 D C Bb4 A/4 F ; | F C F/2 ; | F/4 C F/2 |
    """,
}

pub const all: List<Sheet> = [minuet, invention, waltz, ode, round]

// Before the examples were marked, they were saved and shared like this.
pub const unmarked: List<Sheet> =
  [minuet, ode, round].map(example => Sheet { ..example, text: example.text.replace(" ;", "") })
