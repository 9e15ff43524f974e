import ../chain { Image, Link, Stage, Window }
import ../parse
import ../passes { choose_passes }
import ../placing { place }
import ../plan { plan_candidate }
import ../region { separate_bytes }
import ../sketches { BlurSketch, blur_chain }

fn works(chain: Chain, passes: [Pass], region: Size) -> Bool {
  place(chain, passes, region, :in_order).passes.all(pass => pass.needs <= region)
}

test "a size can fail though a smaller one works" {
  blur = "stage blur window=9x1 pad=4,0,4,0 direction=backward\n"
  chain = parse.read_chain("input 8x4\n{blur.repeat(3)}stage copy whole=row")
  passes = choose_passes(chain, :stage_by_stage)
  expect [35, 36, 37, 38].map(region => works(chain, passes, region)) == [false, true, false, true]
  expect plan_candidate(chain, :stage_by_stage).region == 36
}

// Judges each size alone, and compares that and the search's answer with placing the outputs in it.
fn expect_no_size_skipped(chain: Chain) {
  passes = choose_passes(chain, :stage_by_stage)
  (align, most) = (largest_align(chain), separate_bytes(chain))
  least = passes.max_by(pass => pass.needs)?.needs else panic("a chain has at least one stage")
  var working = List<Size>()
  for region in least.round_up(align)..=most by align {
    verdict = judge(chain, passes, Sizes { first: region, step: align, count: 1 })
    expect verdict == if works(chain, passes, region) { :all_work } else { :all_fail }
    if verdict is :all_work { working.push(region) }
  }

  expect smallest_region(chain, passes, most) == working.first()
}

type Wide = Int where 1 <= it <= 40
type Short = Int where 1 <= it <= 3

test "no size that works is skipped" (width: Wide, height: Short, blurs: [BlurSketch; 10]) {
  expect_no_size_skipped(blur_chain(width, height, blurs))
}

type Pixel = Int where 1 <= it <= 7
type Nudge = Int where -12 <= it <= 12

// The search is only long if a large block rules out many sizes. The nudge makes that a near thing.
test "no size that works is skipped before a stage that makes one block" (
  blurs: [BlurSketch; 6],
  pixel: Pixel,
  nudge: Nudge,
) {
  (width, height) = each((300, 1), (40, 6))
  var links = blur_chain(width, height, blurs).links
  input = links[links.size - 1].stage.output
  bytes = width * height * pixel + nudge
  output = Image { width: 1, height: 1, pixel: bytes, row: bytes, whole: :pixel }
  (across, down) = (Window { size: width }, Window { size: height })
  links.push(Link { name: "pack", stage: Stage { input, output, across, down } })
  expect_no_size_skipped(Chain { links })
}
