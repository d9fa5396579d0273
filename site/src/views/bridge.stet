// A picture of the deck on its jacks, with the lift magnified.
import ../rules/plan { Plan }
import ../rules/rehearsal { Scene }
import ./perspective { Point, across_of, along_of, face, line, magnified, project, shape }

// These are rises in the picture, with the deck resting on its cribbing.
const ground = -78.0
const soffit = 34.0
const road = 47.0

const trees = [(48, 112), (84, 122), (196, 108), (588, 112), (668, 106), (706, 118)]

// `flagged` has the jacks whose readings are at fault.
pub view Bridge(plan: Plan, scene: Scene, flagged: List<Size> = []) {
  layout = plan.layout

  <svg
    class="bridge"
    class.roomy={layout.jack_count() <= 9 and layout.girders <= 3}
    viewBox="0 40 760 420"
    role="img"
    aria-label="The deck on its {layout.jack_count()} jacks"
  >
    <Landscape level={road + magnified(plan, 0)}/>
    for support in 0..layout.supports {
      <Support along={F64(support) / F64(layout.supports - 1)} name={layout.support_name(support)}/>
    }
    for jack in 0..scene.heights.size { <Jack plan={plan} scene={scene} jack={jack}/> }
    <Deck plan={plan} scene={scene}/>
    for jack in 0..scene.heights.size {
      <Tag plan={plan} scene={scene} jack={jack} is_flagged={flagged.has(jack)}/>
    }
  </svg>
}

// `level` is the rise of the road on either side.
view Landscape(level: F64) {
  <rect class="sky" width="760" height="460"/>
  <path class="hills" d="M0 96Q90 52 190 84T400 78T590 70T760 88V140H0Z"/>
  <path class="field" d="M0 118Q190 98 380 114T760 108V460H0Z"/>
  <path
    class="creek"
    d="M372 113C330 150 400 170 352 230S300 350 232 460H520C470 370 478 300 440 240S378 160 384 114Z"
  />
  <path class="ripples" d="M330 430q14-6 28 0t28 0M392 392q12-5 24 0t24 0M338 372q10-4 20 0t20 0"/>
  for i, (x, y) in trees key i {
    <path class="tree" d="M{x} {y - 34}l13 34h-26Z"/>
  }
  <Approach from={-0.075} to={-0.6} level={level}/>
  <Approach from={1.075} to={1.6} level={level}/>
}

// The road stays where it is, so the step up to the deck shows the lift.
view Approach(from: F64, to: F64, level: F64) {
  <Block from={from} to={to} near={-0.12} top={level} class="approach"/>
  <path class="centerline" d={line([project(from, 0.5, level), project(to, 0.5, level)])}/>
}

view Support(along: F64, name: Text) {
  label = project(along, -0.12, ground / 2.0)
  inward = if along < 0.5 { 0.075 } else { -0.075 }

  <Block from={along + inward} to={along - inward} near={-0.12} top={0.0} class="support"/>
  <text class="letter" x={label.x} y={label.y + 10.0}>{name[name.size - 1..]}</text>
}

// A box that stands on the ground. `from` is its side that faces the creek.
view Block(from: F64, to: F64, near: F64, top: F64, ...g) {
  far = 1.0 - near
  <g ...>
    <path
      class="side"
      d={shape([
        project(from, near, ground),
        project(from, far, ground),
        project(from, far, top),
        project(from, near, top),
      ])}
    />
    <path
      class="top"
      d={shape([
        project(from, near, top),
        project(from, far, top),
        project(to, far, top),
        project(to, near, top),
      ])}
    />
    <path class="front" d={face(from, to, near, ground, top)}/>
  </g>
}

// A jack, and beside it the cribbing with its packing on top.
view Jack(plan: Plan, scene: Scene, jack: Size) {
  (along, across) = (along_of(plan.layout, jack), across_of(plan.layout, jack))
  side = if along < 0.5 { 1.0 } else { -1.0 }
  (inner, outer) = (along + 0.024 * side, along + 0.066 * side)
  reach = soffit + magnified(plan, scene.heights[jack])
  packed = soffit + magnified(plan, plan.top_of(scene.stacks[jack]))

  <g class="jack" class.moving={scene.stroke?.jack == jack}>
    <path class="cribbing" d={face(inner, outer, across, 0.0, soffit)}/>
    <path class="packing" d={face(inner, outer, across, soffit, packed)}/>
    <path class="ram" d={face(along - 0.008, along + 0.008, across, 0.0, reach)}/>
    <path class="barrel" d={face(along - 0.018, along + 0.018, across, 0.0, 24.0)}/>
  </g>
}

// The slab is see-through, so that the far jacks show.
view Deck(plan: Plan, scene: Scene) {
  last = plan.layout.girders - 1
  middle = girder(plan, scene, last / 2, road)
  other_middle = girder(plan, scene, (last + 1) / 2, road)

  for at in reverse 0..=last {
    (bottom, top) = (girder(plan, scene, at, soffit), girder(plan, scene, at, road))
    if at < last {
      <path class="slab" d={shape(top + girder(plan, scene, at + 1, road).reversed())}/>
    }
    <path class="girder" d={shape(top + bottom.reversed())}/>
  }
  <path
    class="centerline"
    d={line(List.filled_by(middle.size, at => midway(middle[at], other_middle[at])))}
  />
}

// The points along one girder, which overhangs the jack at each end.
fn girder(plan: Plan, scene: Scene, at: Int, rise: F64) -> List<Point> {
  layout = plan.layout
  List.filled_by(layout.supports, support => {
    jack = layout.jack_at(support, at)
    overhang = if support == 0 {
      -0.06
    } else if support == layout.supports - 1 {
      0.06
    } else {
      0.0
    }

    project(
      along_of(layout, jack) + overhang,
      across_of(layout, jack),
      rise + magnified(plan, scene.heights[jack]),
    )
  })
}

fn midway(a: Point, b: Point) -> Point { Point { x: (a.x + b.x) / 2.0, y: (a.y + b.y) / 2.0 } }

view Tag(plan: Plan, scene: Scene, jack: Size, is_flagged: Bool) {
  height = scene.heights[jack]
  at = project(
    along_of(plan.layout, jack),
    across_of(plan.layout, jack),
    road + magnified(plan, height),
  )
  words = "{plan.layout.jack_name(jack)} {plan.unit.number(height)}"
  stroke = if scene.stroke?.jack == jack { scene.stroke } else { none }
  width = 18 + 9 * words.size
  arrow_at = width / 2 + 14

  // A single span has room to keep the tags off the jacks.
  inset = if plan.layout.supports > 2 { 0.0 } else if at.x < 380.0 { 84.0 } else { -84.0 }

  <g
    class="tag"
    class.moving={stroke is not none}
    class.flagged={is_flagged}
    style.transform="translate({at.x + inset}px, {at.y - 6.0}px)"
  >
    <g class="chip">
      <rect x={-width / 2} y="-13" width={width} height="26" rx="13"/>
      <text y="5">{words}</text>
      if stroke is some(told) {
        <g transform="translate({if at.x < 380.0 { arrow_at } else { -arrow_at }} 0) rotate({if told.to > told.from { 0 } else { 180 }})">
          <path class="arrow" d="M0-14L11-1H4.5V12h-9V-1H-11Z"/>
        </g>
      }
    </g>
  </g>
}
