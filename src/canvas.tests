// Only tests draw a pixel at a time.
pub fn set_pixel(edit picture: Canvas, x: Int, y: Int, color: u8) {
  require 0 <= x < picture.width, 0 <= y < picture.height

  picture.pixels[y * picture.width + x] = color
}

fn Canvas.rows(self) -> List<Text> {
  @pixels.chunks(@width).map(row => row.map(color => if color == 0 { "." } else { "#" }).join(""))
}

test "a rectangle can reach the canvas's edges" {
  var picture = Canvas.new(3, 3, 0)
  picture.fill(Rect { x: 1, y: 1, width: 2, height: 2 }, 1)
  set_pixel(edit picture, 0, 0, 1)
  expect picture.rows() == ["#..", ".##", ".##"]
}

test "text is written in capitals, and is as wide as text_width says" {
  var picture = Canvas.new(text_width("m 5-", 1), 7, 0)
  picture.write("m 5-", 0, 0, 1, 1)
  expect picture.rows().join("\n") == """
    #...#.......#####......
    ##.##.......#..........
    #.#.#.......####.......
    #.#.#...........#.#####
    #...#...........#......
    #...#.......#...#......
    #...#........###.......
    """
}

test "every character has a picture of its own" {
  pictures = "ABCDEFGHIJKLMNOPQRSTUVWXYZ0123456789.,:+- ".chars.map(character => {
    var picture = Canvas.new(10, 14, 0)
    picture.write("{character}", 0, 0, 2, 1)
    picture.pixels
  })

  expect Set.of(pictures).size == 42
}
