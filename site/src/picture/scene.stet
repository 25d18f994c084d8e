// Draws the world, from far to near.
import browser
import gpu
import graphics { Frame, RenderPass }
import shading { Camera2d, Vec2, black }
import ../life/place
import ../life/world { Order, World }
import ../rules/fate { Death }
import ../rules/flora { Species }
import ../rules/slope { Den }
import ../rules/snow
import ./air { Air }
import ./dens
import ./flowers
import ./haypiles
import ./land
import ./marks
import ./pikas
import ./rocks { Rock }
import ./specks { Throw }
import ./sprigs { Stalk }
import ./trees { Tree }

// What the picture keeps from frame to frame. None of it is on the GPU, so it outlasts a lost one.
pub type Scene {
  rocks: List<Rock>,
  trees: List<Tree>,
  throws: List<Throw> = [],
  snow_line: F32,
  time: F64 = 0.0,
}

// What the viewer is attending to. `aim` is where the keyboard would tap, and `handful` is where
// some seed would land.
pub data Focus { den: Den?, aim: Vec2?, handful: (Vec2, Species)?, is_on_snow_line: Bool }

pub fn Scene.new(world: World) -> Scene {
  Scene { rocks: rocks.all(), trees: trees.all(), snow_line: snow_line_of(world) }
}

fn snow_line_of(world: World) -> F32 { snow.exact_line(world.ledger.today, world.shift) }

// The world's snow line moves in jumps, and the picture's glides after it.
pub fn Scene.advance(edit self, world: World, seconds: F64) {
  @time += seconds
  @throws.retain(throw => @time - throw.time < specks.throw_seconds)
  @snow_line += (snow_line_of(world) - @snow_line) * F32(1.0 - (-5.0 * seconds).exp())
}

pub fn Scene.show_order(edit self, order: Order) {
  if order is :sow(at, species) and place.plot_at(at) is not none {
    @throws.push(Throw { at, species, time: @time })
  }
}

pub fn Scene.draw(
  self,
  canvas: HTMLCanvasElement,
  world: World,
  doomed: [Death],
  view: Camera2d,
  focus: Focus,
) {
  frame = Frame.new(canvas)

  // The time starts again each hour, since an F32 would lose its fractions.
  air = Air(world.exact_day(), @snow_line, F32(@time % 3600.0), view.size.y / F32(frame.height))
  frame.render_to_screen(black, (edit pass) => {
    pass.camera = view
    pass.fill(pixel => land.color_at(pixel.position_2d(), air))
    @draw_dens(edit pass, world, air)
    draw_flowers(edit pass, world, air)
    draw_stalks(edit pass, haypiles.stored(world), air)
    draw_pikas(edit pass, world, air)
    pass.draw_quads(
      gpu.Buffer.of(@trees),
      :alpha,
      tree => tree.quad(),
      (pixel, tree) => tree.color_at(pixel.position_2d(), air),
    )
    @draw_specks(edit pass, air)
    draw_marks(edit pass, world, doomed, focus, air)
  })
}

fn Scene.draw_dens(self, edit pass: RenderPass, world: World, air: Air) {
  hollows = gpu.Buffer.of(dens.all(world, air))
  pass.draw_quads(
    hollows,
    :premultiplied,
    den => den.quad(),
    (pixel, den) => den.color_at(pixel.position_2d(), air),
  )
  pass.draw_quads(
    gpu.Buffer.of(@rocks),
    :premultiplied,
    rock => rock.quad(),
    (pixel, rock) => rock.color_at(pixel.position_2d(), air),
  )
  pass.draw_quads(
    hollows,
    :add,
    den => den.quad(),
    (pixel, den) => den.glow_at(pixel.position_2d(), air),
  )
}

fn draw_flowers(edit pass: RenderPass, world: World, air: Air) {
  var stalks = gpu.Buffer.of(flowers.growing(world.ledger, world.exact_day()))
  stalks.each((_, edit stalk) => { stalk = flowers.in_the_weather(stalk, air) })
  draw_buffer(edit pass, stalks, air)
}

fn draw_pikas(edit pass: RenderPass, world: World, air: Air) {
  figures = world.pikas.map(pika => pikas.figure_of(pika, world.exact_day()))
  pass.draw_quads(
    gpu.Buffer.of(figures),
    :premultiplied,
    figure => figure.quad(),
    (pixel, figure) => figure.color_at(pixel.position_2d(), air),
  )
  draw_stalks(edit pass, pikas.mouthfuls(world), air)
}

fn Scene.draw_specks(self, edit pass: RenderPass, air: Air) {
  var shown = List.filled_by(specks.flake_count, number => specks.flake(number, air))
  for throw in @throws { shown.extend(throw.seeds(@time)) }
  pass.draw_quads(
    gpu.Buffer.of(shown),
    :alpha,
    speck => speck.quad(),
    (pixel, speck) => speck.color_at(pixel.position_2d()),
  )
}

fn draw_marks(edit pass: RenderPass, world: World, doomed: [Death], focus: Focus, air: Air) {
  var shown = focus.den.map(den => marks.chosen(world, den)) else []
  shown.append(marks.flags(doomed))
  shown.append(marks.wishes(world))
  if focus.aim is some(at) { shown.push(marks.aim(at)) }
  if focus.handful is some((at, species)) { shown.push(marks.handful(at, species)) }
  if focus.is_on_snow_line { shown.push(marks.snow_line(air)) }
  pass.draw_quads(
    gpu.Buffer.of(shown),
    :premultiplied,
    mark => mark.quad(),
    (pixel, mark) => mark.color_at(pixel.position_2d(), air),
  )
}

fn draw_stalks(edit pass: RenderPass, stalks: [Stalk], air: Air) {
  draw_buffer(edit pass, gpu.Buffer.of(stalks), air)
}

fn draw_buffer(edit pass: RenderPass, stalks: gpu.Buffer<Stalk>, air: Air) {
  pass.draw_quads(
    stalks,
    :premultiplied,
    stalk => stalk.quad(),
    (pixel, stalk) => stalk.color_at(pixel.position_2d(), air),
  )
}
