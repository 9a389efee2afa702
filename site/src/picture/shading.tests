import ../rules/spot { Spot }
import ../rules/tarp { Hook, hang }
import ./scale { Scale }

const to_fifty = Scale { step: 10_000, steps: 5 }

// From above, a pace is 5 pixels, and the map's corner is 30 pixels in.
const overhead = Camera(camera.from_above, 540.0, 380.0)

fn rendered(hooks: [Hook], eye: Camera) -> Bitmap {
  var bitmap = Bitmap(540, 380)
  render(Cloth.of(hang(hooks), to_fifty), edit bitmap, eye, 1.0, to_fifty.steps)
  bitmap
}

fn pixel(bitmap: Bitmap, x: Int, y: Int) -> List<u8> {
  at = (y * bitmap.width + x) * 4
  bitmap.bytes[at..at + 4]
}

test "a level tarp is all the legend's color, with no holes and no contour" {
  bitmap = rendered([Hook { spot: Spot { x: 5, y: 5 }, depth: 20_000 }], overhead)
  expect bitmap.bytes.chunks(4).list().count(it => it == [84, 184, 204, 255]) == 480 * 320
  expect pixel(bitmap, 29, 100) == [0, 0, 0, 0]
}

test "from the side, a full scale of rain lowers the hem by the full sag" {
  eye = Camera(camera.from_the_side, 540.0, 380.0)
  hems = [0, 50_000].map(depth => {
    bitmap = rendered([Hook { spot: Spot { x: 48, y: 32 }, depth }], eye)
    List.filled_by(380, y => pixel(bitmap, 270, y)[3]).find_last(255) else panic("there's cloth")
  })

  expect (F64(hems[1] - hems[0]) - full_sag * eye.rise).abs() <= 1.0
}
