// The chains that are drawn over the floor plan: those that are booked, and the one being
// previewed.
import ../desk
import ../rules/bed { Move }
import ../selection
import ./layout
import ./words

live proposed: List<Move> = selection.previewed?.moves else []

pub view Arrows() {
  <svg class="arrows" viewBox="0 0 100 100" preserveAspectRatio="none" aria-hidden="true">
    <marker
      id="arrowhead"
      viewBox="0 0 10 10"
      refX="4"
      refY="5"
      markerWidth="2.6"
      markerHeight="2.6"
      markerUnits="userSpaceOnUse"
      orient="auto"
    >
      <path d="M 0 0 L 10 5 L 0 10 L 2 5 Z" fill="context-stroke"/>
    </marker>
    <g class="booked">
      for move in desk.shift.hospital.booked key move.patient.id { <Arrow move={move}/> }
    </g>
    <g class="proposed">
      for move in @proposed key move.patient.id { <Arrow move={move}/> }
    </g>
  </svg>
}

// An admission has no arrow, since it starts outside the plan.
view Arrow(move: Move) {
  from = move.from else return
  curve = layout.arrow(desk.shift.hospital.beds[from], desk.shift.hospital.beds[move.to])

  <path class="halo" d={curve}/>
  <path class="line" d={curve} marker-end="url(#arrowhead)"/>
}

// A label on each bed that someone is bound for.
pub view Tags() {
  for move in desk.shift.hospital.booked key move.patient.id {
    <Tag move={move} class="tag booked">
      "{words.hold_for(desk.shift, move.patient.id).tag} {move.patient.name()}"
    </Tag>
  }
  for i, move in @proposed key move.patient.id {
    <Tag move={move} class="tag proposed"><b>"{i + 1} "</b>{move.patient.name()}</Tag>
  }
}

view Tag(move: Move, children: view(), ...div) {
  area = layout.bed_area(desk.shift.hospital.beds[move.to])

  <div
    aria-hidden="true"
    style.left="{area.left}%"
    style.top="{area.top}%"
    style.width="{area.width}%"
    style.height="{area.height}%"
    ...
  >
    <span>children()</span>
  </div>
}
