// Pages 1 and 2 are data, and pages 0 and 3 aren't mapped.
fn two_data_pages() -> Memory {
  var memory = Memory.new(4 * page_size)
  memory.map_data(page_size, 2 * page_size)
  memory
}

fn Memory.bytes(self, address: Int, size: Size, view: View = :base) -> List<u8> {
  var into = List.filled(size, u8(0))
  @read(view, address, edit into)
  into
}

test "what's written is read back, inside a page or across two" {
  var memory = two_data_pages()
  address = 2 * page_size + each(-5..=1)
  memory.write(:base, address, [1, 2, 3])
  expect memory.bytes(address - 1, 5) == [0, 1, 2, 3, 0]
}

test "a write that runs off the end changes nothing" {
  var memory = two_data_pages()
  expect memory.write(:base, 3 * page_size - 2, [1, 2, 3]) fails :unmapped(12_288)
  expect memory.bytes(3 * page_size - 2, 2) == [0, 0]
}

test "a read that runs off the end leaves the buffer alone" {
  var into = [u8(7); 3]
  expect two_data_pages().read(:base, 3 * page_size - 2, edit into) fails :unmapped(12_288)
  expect into == [7, 7, 7]
}

test "a wild address is a fault" {
  var memory = two_data_pages()
  address = each(Int.min_value(), -1, 0, page_size - 1, 4 * page_size, Int.max_value())
  expect memory.bytes(address, 8) fails :unmapped(at) and at == address
  expect memory.write(:base, address, [1, 2]) fails :unmapped(at) and at == address
}

test "an access of no bytes never faults" {
  var memory = two_data_pages()
  address = each(-1, 0, page_size, Int.max_value())
  expect memory.bytes(address, 0) == [] and memory.write(:base, address, []) succeeds
}

test "a bad mapping is refused whole" {
  var memory = two_data_pages()
  expect memory.map_data(0, 0) fails :empty
  expect memory.map_data(-page_size, page_size) fails :out_of_range
  expect memory.map_data(3 * page_size, 2 * page_size) fails :out_of_range
  expect memory.map_data(Int.max_value(), Int.max_value()) fails :out_of_range
  expect memory.map_data(1, page_size) fails :not_aligned
  expect memory.map_data(0, 100) fails :not_aligned
  expect memory.map_data(0, 2 * page_size) fails :already_mapped(4096)
  expect memory.pages_in_use() == 2
}

// Pages 0 to 2 are code that's all ones, and page 3 is data.
fn code_then_data() -> Memory {
  var memory = Memory.new(4 * page_size)
  memory.load_code(0, List.filled(3 * page_size, u8(1)), 3 * page_size)
  memory.map_data(3 * page_size, page_size)
  memory
}

test "code can share a page with code, but not with data" {
  var memory = two_data_pages()
  memory.load_code(10, [1, 2], 2)
  memory.load_code(12, [3], 1)
  expect memory.check_no_data(page_size - 1, 2) fails :already_mapped(4096)
  expect memory.map_data(0, page_size) fails :already_mapped(0)
  expect memory.bytes(9, 5, each(View.all)) == [0, 1, 2, 3, 0]
  expect memory.bytes(page_size - 1, 2) == [0, 0] and memory.pages_in_use() == 3
}

test "code can't be written, patched or not" {
  var memory = code_then_data()
  if each(false, true) { memory.patch_code(2 * page_size, [9], 1) }
  expect memory.write(each(View.all), 3 * page_size - 1, [5, 5]) fails :read_only(12_287)
  expect memory.bytes(3 * page_size - 1, 2, each(View.all)) == [1, 0]
}

test "a patch shows in the patched view alone" {
  var memory = code_then_data()
  expect not memory.has_code(page_size - 1, [2, 3], 2)
    and not memory.has_code(page_size + 2, [4], 1)
  memory.patch_code(page_size - 1, [2, 3], 2)
  memory.patch_code(page_size + 2, [4], 1)
  expect memory.bytes(page_size - 2, 5, :base) == [1, 1, 1, 1, 1]
  expect memory.bytes(page_size - 2, 5, :patched) == [1, 2, 3, 1, 4]
  expect memory.pages_in_use() == 6
}

test "only a page whose bytes change is copied" {
  var memory = code_then_data(), code = List.filled(3 * page_size, u8(1))
  memory.patch_code(0, code, code.size)
  expect memory.has_code(0, code, code.size) and not memory.has_patch()
  code[page_size] = 2
  expect not memory.has_code(0, code, code.size)
  memory.patch_code(0, code, code.size)
  expect memory.pages_in_use() == 5
}

test "keeping one view frees the other's pages" {
  var memory = code_then_data()
  memory.patch_code(page_size - 1, [2, 2], 2)
  (kept, byte) = each((View.base, u8(1)), (View.patched, u8(2)))
  expect memory.keep_only(kept) == 2 and memory.pages_in_use() == 4
  expect memory.bytes(page_size - 1, 2, each(View.all)) == [byte, byte]
}

// Page 0 is code in both views, page 1 in the base alone, and page 2 in the patched view alone.
fn lopsided() -> Memory {
  var memory = Memory.new(4 * page_size)
  memory.load_code(page_size - 1, [1, 1], 2)
  memory.unmap_patched(1)
  memory.patch_code(2 * page_size + 1, [2], 1)
  memory
}

test "a page that one view maps faults in the other, and is held once" {
  var memory = lopsided()
  expect memory.pages_in_use() == 3 and memory.bytes(page_size - 1, 2, :base) == [1, 1]
  expect memory.bytes(2 * page_size, 3, :patched) == [0, 2, 0]
  expect memory.bytes(page_size - 1, 2, :patched) fails :unmapped(4096)
  expect memory.bytes(2 * page_size - 1, 2, :base) fails :unmapped(8192)
  expect memory.write(:base, page_size, [5]) fails :read_only(4096)
  expect memory.write(:patched, page_size, [5]) fails :unmapped(4096)
  expect memory.write(:base, 2 * page_size, [5]) fails :unmapped(8192)
  expect memory.write(:patched, 2 * page_size, [5]) fails :read_only(8192)
  expect memory.map_data(each(1, 2) * page_size, page_size) fails :already_mapped(_)
}

test "a page that's mapped again starts as zeros" {
  var memory = lopsided()
  memory.patch_code(page_size + 1, [3], 1)
  expect memory.bytes(page_size, 2, :patched) == [0, 3] and memory.bytes(page_size, 2) == [1, 0]
}

test "keeping one view unmaps the pages that only the other had" {
  var memory = lopsided()
  (kept, stays, goes) = each((View.base, 1, 2), (View.patched, 2, 1))
  expect memory.keep_only(kept) == 1 and memory.pages_in_use() == 2
  expect memory.bytes(stays * page_size, 1, each(View.all)) succeeds
  expect memory.map_data(goes * page_size, page_size) succeeds
}

test "spare room is zeros, and maps the pages that it touches" {
  var memory = Memory.new(4 * page_size)
  expect not memory.has_code(page_size - 1, [], 1)
  memory.patch_code(page_size - 1, [7], page_size + 2)
  expect memory.pages_in_use() == 3 and memory.has_code(page_size - 1, [7, 0], page_size + 2)
  expect memory.bytes(page_size - 2, 3, :patched) == [0, 7, 0]
}

test "erasing doesn't map a page" {
  var memory = lopsided()
  memory.erase(page_size - 1, 2)
  expect memory.bytes(page_size - 1, 1, :patched) == [0] and memory.pages_in_use() == 4
  expect memory.bytes(page_size, 1, :patched) fails :unmapped(4096)
}

test "a page that ends up as it was is shared again" {
  var memory = code_then_data()
  memory.erase(page_size - 1, 2)
  memory.patch_code(page_size - 1, [1], 1)
  memory.share_equal_pages()
  expect memory.pages_in_use() == 5 and memory.bytes(page_size - 1, 2, :patched) == [1, 0]
  expect memory.keep_only(each(View.all)) == 1
}
