// Which of the echoes that were found are drawn, and which have a note in a phrase.
import ./music/echo { Echo }
import ./words { Kind }

// More arches than this are only a blur.
pub const most_arches = 120

pub fn without_kinds(echoes: [Echo], hidden: Set<Kind>) -> List<Echo> {
  claim every echo: Echo {
    result.has(echo) == (echoes.has(echo) and not hidden.has(words.kind_of(echo.change)))
  }

  echoes.filter(echo => not hidden.has(words.kind_of(echo.change)))
}

// The longest come first.
pub fn longest(echoes: [Echo]) -> List<Echo> {
  claim result.size == min(echoes.size, 120)
  claim every shown in result { result.count_of(shown) <= echoes.count_of(shown) }
  claim every echo in echoes {
    result.has(echo) or (result.size == 120 and every shown in result { shown.size >= echo.size })
  }

  sorted = echoes.sorted_by(echo => -echo.size)
  sorted[..min(sorted.size, most_arches)]
}

// Whether either end has one of the `size` notes from `first`.
pub fn has_note_in(echo: Echo, first: Int, size: Int) -> Bool {
  claim result == any index in first..first + size {
    echo.first <= index < echo.first + echo.size or echo.second <= index < echo.second + echo.size
  }

  [echo.first, echo.second].any(end => max(end, first) < min(end + echo.size, first + size))
}
