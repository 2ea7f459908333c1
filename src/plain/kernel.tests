fn Kernel.touch(edit self, page: Page) -> Frame {
  @reference(page) else if @is_full() { @replace(page) } else { @load(page) }
}

fn Kernel.touch_all(edit self, numbers: [Int]) {
  for number in numbers { _ = @touch(Page(number)) }
}

test "only a page that comes back from swap is a fault" {
  var kernel = Kernel.new(2, 3)
  kernel.touch_all([0, 1, 0, 2])
  expect (kernel.faults, kernel.swap_outs) == (0, 1)
  kernel.touch_all([0])
  expect (kernel.faults, kernel.swap_outs) == (1, 2)
}

test "a page that was referenced gets a second chance" {
  var kernel = Kernel.new(3, 5)
  kernel.touch_all([0, 1, 2, 3, 1, 4])
  expect kernel.page_table[1] is :present(_, _) and kernel.page_table[2] is :swapped
}

test "a page that was freed while in swap isn't read back" {
  var kernel = Kernel.new(1, 2)
  kernel.touch_all([0, 1])
  kernel.free(0)
  kernel.free(1)
  kernel.touch_all([0])
  expect (kernel.faults, kernel.swap_outs) == (0, 1)
}

type FewPages = Int where 0 <= it < 6
type Step = touch(FewPages) | touch_up_to(FewPages) | free(FewPages) | inflate | deflate

// The same kernel in plain lists, which are searched.
data Held { page: Int, frame: Frame, is_referenced: Bool = true }

data Model {
  held: List<Held> = [],
  free: List<Frame> = [0, 1, 2, 3],
  balloon: List<Frame> = [],
  swap: Set<Int> = Set(),
  hand: Int = 0,
  faults: Int = 0,
  swap_outs: Int = 0,
}

fn Model.swap_out_at_hand(edit self) -> Frame {
  loop {
    if @hand >= @held.size { @hand = 0 }
    if not @held[@hand].is_referenced { break }
    @held[@hand].is_referenced = false
    @hand += 1
  }

  @swap.add(@held[@hand].page)
  @swap_outs += 1
  @held[@hand].frame
}

fn Model.touch(edit self, page: Int) -> Frame {
  if @held.find_where(held => held.page == page) is some(at) {
    @held[at].is_referenced = true
    return @held[at].frame
  }

  if @swap.swap_remove(page) { @faults += 1 }
  if @free.is_empty() {
    frame = @swap_out_at_hand()
    @held[@hand] = Held { page, frame }
    @hand += 1
    return frame
  }

  frame = @free.remove(0)
  @held.push(Held { page, frame })
  frame
}

fn Model.forget(edit self, page: Int) {
  _ = @swap.swap_remove(page)
  at = @held.find_where(held => held.page == page) else return
  @free.insert(0, @held.swap_remove(at).frame)
}

fn Model.inflate(edit self) -> Frame {
  frame = @free.pop() else {
    _ = @swap_out_at_hand()
    @held.swap_remove(@hand).frame
  }

  @balloon.push(frame)
  frame
}

test "it agrees with a kernel of plain lists" (steps: List<Step>) {
  var kernel = Kernel.new(4, 6), model = Model {}
  for step in steps {
    match step {
      :touch(page) => expect kernel.touch(Page(page)) == model.touch(page)
      :touch_up_to(last) => for page in 0..=last {
        expect kernel.touch(Page(page)) == model.touch(page)
      }
      :free(page) => {
        kernel.free(Page(page))
        model.forget(page)
      }
      :inflate => if model.balloon.size < 3 {
        if kernel.is_full() { _ = kernel.evict() }
        expect kernel.inflate() == model.inflate()
      }
      :deflate => if model.balloon.pop() is some(frame) {
        kernel.deflate(1)
        model.free.push(frame)
      }
    }

    expect (kernel.faults, kernel.swap_outs) == (model.faults, model.swap_outs)
    expect (kernel.in_use, kernel.balloon()) == (model.held.size, model.balloon.size)
  }
}
