// The parts of a step that can be picked up.
import icons { Icon }
import ./calendar
import ./frame
import ./handle { Handle }
import ./heat_map
import ./keep_applying
import ./labels { Label }
import ./money { dollars }
import ./planner
import ./plot { Pin }
import ./presses { grab }
import ./staircase { Staircase, Step }
import ./wording { step_name }

// Wide, unseen lines over a step's tread and riser, by which it can be dragged along one axis.
pub view StepEdges(stairs: Staircase, index: Size) {
  step = stairs.steps.get(index) else return
  corner = "M {step.day} {step.price.units}"
  is_locked = planner.current.is_locked(step)

  <path
    class="tread"
    class.locked={is_locked}
    d="{corner} H {stairs.end_of(index)}"
    on.pointerdown={grab(:tread(index), event)}
  />
  if index > 0 {
    <path
      class="riser"
      class.locked={is_locked}
      d="{corner} V {stairs.steps[index - 1].price.units}"
      on.pointerdown={grab(:riser(index), event)}
    />
  }
}

pub view StepMarker(index: Size, step: Step) {
  live is_locked = planner.current.is_locked(step)

  fn press(event: KeyEvent) {
    match event.key {
      "Delete" | "Backspace" => planner.change_step(:remove(index))
      " " => {
        event.prevent_default()
        if not event.repeat { heat_map.toggle(index) }
      }
      else => {}
    }
  }

  <Pin frame={frame.prices} x={F64(step.day)} y={F64(step.price.units)}>
    <span
      class="ticket"
      class.locked={@is_locked}
      class.late={Label.ticket_on_a_phone.would_stick_out(step.day)}
      class.last-days={Label.ticket.would_stick_out(step.day)}
      on.pointerdown={grab(:corner(index), event)}
    >
      if @is_locked { <Icon name={icons.lock}/> }
      {dollars(step.price)}
    </span>
    if heat_map.shown_for == index {
      <span class="caption date">{calendar.label(step.day)}</span>
    }
    <Handle
      grip={:corner(index)}
      aria-readonly={@is_locked}
      on.focus={keep_applying.stop()}
      on.blur={heat_map.hide()}
      on.keydown={press(event)}
      label={step_name(index)}
      value={step.price.units}
      most={money.highest_price.units}
      reading="{dollars(step.price)} from {calendar.label(step.day)}{if @is_locked { ", locked" } else { "" }}"
    />
  </Pin>
}
