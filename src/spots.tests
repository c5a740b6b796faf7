import ./plain
import ./rects { Short, SmallRect, rect_of }

test "the rule for the same spot agrees with counting pixels" (
  box: SmallRect,
  width: Short,
  height: Short,
) {
  for area in box.areas_nearby(width, height) {
    expect share_a_spot(rect_of(box.area()), rect_of(area))
      == plain.on_same_spot(plain.pixels_in(box.area()), plain.pixels_in(area))
  }
}
