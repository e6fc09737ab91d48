// Georeferenced grids, which say where on the map each pixel lies.

// The six numbers of a grid, in the order of GDAL's geotransform. The point that is `column` pixels
// across and `row` pixels down from the grid's top left corner is on the map at
//
//     x = transform[0] + column * transform[1] + row * transform[2]
//     y = transform[3] + column * transform[4] + row * transform[5]
pub type Transform = [F64; 6] where is_invertible(it), "must be finite, and give pixels an area"

// Rounding can leave a tiny area where both axes point the same way, so that is refused too.
fn is_invertible(numbers: [F64; 6]) -> Bool {
  (straight, crossed) = (numbers[1] * numbers[5], numbers[2] * numbers[4])
  area = (straight - crossed).abs()
  numbers.all(number => number.is_finite())
    and area.is_finite()
    and area >= F64.smallest_normal()
    and area >= 1e-9 * straight.abs()
}
