// Generated tunes. They have few pitches and lengths, so that phrases often return by chance.
import ./note { Note }
import ./score

pub table Figure | text: Str {
  c              | "C/4"
  d              | "D/4"
  e              | "E/4"
  f              | "F/8"
  rest           | "R/4"
  rising         | "C/8 D F"
  falling        | "F/4 E C"
  slow           | "D/2 E G"
}

pub type Phrasing = List<Figure> where it.size <= 14

pub fn tune_of(phrasing: Phrasing) -> List<Note> {
  score.read(phrasing.map(figure => figure.text).join(" ")).notes
}
