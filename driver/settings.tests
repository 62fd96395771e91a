import ../simulator { slide_scanner }

fn plan_area(left: Int, top: Int, width: Int, height: Int, dpi: Int = 4000) -> Plan {
  Plan(Settings { dpi, area: Area { left, top, width, height } }, slide_scanner)
}

expect resolutions(slide_scanner) == [4000, 2000, 1000, 500]

test "the default is the whole slide at the sensor's resolution" {
  expect Plan(Settings {}, slide_scanner) == plan_area(0, 0, 3780, 5670)
}

test "a lower resolution rounds the picture's size up" {
  expect plan_area(10, 20, 9, 5, dpi: 1000) == Plan {
    columns: Columns { first: 10, stride: 4, count: 3 },
    top: 20,
    rows: 2,
    buffer_rows: 2,
  }
}

test "a resolution at which the colors can't line up is refused" {
  dpi = each(800, 250, 3000, 8000, 0, -4000)
  expect plan_area(0, 0, 1, 1, dpi) fails BadSettings.unsupported_dpi(_)
}

test "an area has to be on the slide" {
  expect plan_area(3779, 5669, 1, 1).rows == 1
  expect plan_area(each(-1, 3780, Int.max_value()), 0, 1, 1) fails :area_off_slide
  expect plan_area(0, each(-1, 5670), 1, each(1, Int.max_value())) fails :area_off_slide
  expect plan_area(0, 0, 0, 1) fails :empty_area
  expect plan_area(0, 0, 1, Int.min_value()) fails :empty_area
}

expect Plan(Settings { buffer_rows: 0 }, slide_scanner) fails :no_buffer
