// Finds the pixels where two regions meet. A pixel that has several belongs to the last in the
// grid.
import parallel
import ./grid { Grid }
import ./view { Bin, View }

const no_region = u32.max_value()
const bins_per_job = 32

// Returns `keep` of each row of the panel that has a bin, from the top, given the row's number and
// whether each of its pixels is on a border.
pub fn map_rows<T: Owned + Copy>(
  grid: Grid,
  view: View,
  keep: pure fn(Int, [Bool]) -> T,
) -> List<T> {
  bins = view.row_bins()
  parallel
    .filled_by(bins.size.ceil_div(bins_per_job), job => {
      first = job * bins_per_job
      var kept = List<T>()
      var north = regions_in(grid, view, bins.get(first - 1))
      var here = regions_in(grid, view, bins.get(first))
      for at in first..min(first + bins_per_job, bins.size) {
        south = regions_in(grid, view, bins.get(at + 1))
        for y in bins[at].first_pixel..bins[at].end_pixel {
          above = if y == bins[at].first_pixel { north[..] } else { here[..] }
          below = if y + 1 == bins[at].end_pixel { south[..] } else { here[..] }
          kept.push(keep(y, borders_between(above, here, below)))
        }

        (north, here) = (here, south)
      }

      kept
    })
    .flatten()
}

fn regions_in(grid: Grid, view: View, rows: Bin?) -> List<u32> {
  var regions = List.filled(view.width, no_region)
  bin = rows else return regions
  for strip in grid.strips_in(bin.first_cell, bin.end_cell) {
    regions[view.column_span(strip.column).0..view.column_span(strip.end() - 1).1].fill(
      strip.region
    )
  }

  regions
}

// The view's margin has no cells, so a border isn't at either end of a row.
simd fn borders_between(above: [u32], row: [u32], below: [u32]) -> List<Bool> {
  require above.size == row.size, below.size == row.size

  var is_border = List.filled(row.size, false)
  for x in 1..row.size - 1 {
    is_border[x] = meet(row[x], row[x - 1])
      | meet(row[x], row[x + 1])
      | meet(row[x], above[x])
      | meet(row[x], below[x])
  }

  is_border
}

inline fn meet(a: u32, b: u32) -> Bool { (a != b) & (a != no_region) & (b != no_region) }
