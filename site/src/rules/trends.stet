// How each look has fared, for the chart and the tables.
import ./looks { Look, all_looks }

// `counts` has how many people craved the look after each ball.
pub data Craze { look: Look, counts: List<Int> }

// The looks that anyone has ever craved, with the greatest craze first.
pub fn crazes_in(history: [List<Int>]) -> List<Craze> {
  crazes = all_looks.map(look => Craze.of(look, history))
  crazes.filter(craze => craze.peak() > 0).sorted_by(craze => -craze.peak())
}

pub fn Craze.of(look: Look, history: [List<Int>]) -> Craze {
  Craze { look, counts: history.map(row => row[look.index()]) }
}

pub fn Craze.peak(self) -> Int { @counts.max() else 0 }

pub fn Craze.now(self) -> Int { @counts.last() else 0 }

pub fn Craze.before(self) -> Int { @counts.get(@counts.size - 2) else 0 }

pub fn Craze.change(self) -> Int { @now() - @before() }

// Whether it had lost more than half of those who craved it before the last ball.
pub fn Craze.had_collapsed(self) -> Bool {
  @counts[..max(@counts.size - 1, 0)].any(count => count > 2 * @before())
}
