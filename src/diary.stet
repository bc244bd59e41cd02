// All that one seat has been shown of a sea. It holds only views, so whoever reads it learns
// neither that seat's iron nor anyone's plan for today.
import ./day { Seat, min_mats }
import ./game { View }

// There's a view for each morning so far. Each one also has the dusk that came before it.
// `wild_marks` has the seats that were wild on each of those mornings.
pub type Diary { pub readonly views: List<View>, pub readonly wild_marks: List<List<Bool>> }
  claim @views.size > 0 and is_first(@views[0])
  claim every at, view in @views { belongs(view, at, @views[0]) }
  claim @wild_marks.size == @views.size
  claim every are_wild in @wild_marks { are_wild.size == @views[0].iron.size }

// On the first morning, a mat sees the iron that each of its friends was dealt.
spec fn is_first(view: View) -> Bool {
  view.iron.size >= min_mats and every other, iron in view.iron {
    other == view.seat
      or (iron is some(amount) and view.sea.least_iron <= amount <= view.sea.most_iron)
  }
}

// The view is of the morning at `at`, in the same sea and seat as the first.
spec fn belongs(view: View, at: Int, first: View) -> Bool {
  view.is_for(first.iron.size)
    and view.sea == first.sea
    and view.seat == first.seat
    and view.days_played == at
    and at < view.sea.days
    and view.yesterday.size == if at == 0 { 0 } else { first.iron.size }
}

pub fn Diary.new(take view: View, are_wild: [Bool]) -> Diary {
  proved require is_first(view) and belongs(view, 0, view) and are_wild.size == view.iron.size
  claim result.views == [view]

  Diary { views: [view], wild_marks: [copy are_wild] }
}

pub fn Diary.add(edit self, take view: View, are_wild: [Bool]) {
  proved require belongs(view, @views.size, @views[0]) and are_wild.size == view.iron.size
  claim @views == old @views + [view]

  @views.push(view)
  @wild_marks.push(copy are_wild)
}

pub fn Diary.today(self) -> read View { @views[@views.size - 1] }

pub fn Diary.seat(self) -> Seat { @views[0].seat }

pub fn Diary.mats(self) -> Int { @views[0].iron.size }
