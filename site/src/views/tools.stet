// The row of buttons under the table.
import icons { Icon }
import ../commands { Order, can_run, long_turn, run }

pub view Tools() {
  <div class="tools" role="group" aria-label="Tools">
    <Tool order={:turn(-long_turn)} label="Turn left" keys="Shift+Q">
      <Icon name={icons.rotate_ccw}/>
    </Tool>
    <Tool order={:turn(long_turn)} label="Turn right" keys="Shift+E">
      <Icon name={icons.rotate_cw}/>
    </Tool>
    <Tool order={:put_back} label="Put back" keys="Delete"><Icon name={icons.archive}/></Tool>
    <span class="spacer"></span>
    <Tool order={:undo} label="Undo" keys="Ctrl+Z"><Icon name={icons.undo_2}/></Tool>
    <Tool order={:redo} label="Redo" keys="Ctrl+Shift+Z"><Icon name={icons.redo_2}/></Tool>
    <Tool order={:start_over} label="Start over"><Icon name={icons.eraser}/></Tool>
  </div>
}

view Tool(order: Order, label: Str, keys: Str? = none, children: view()) {
  <button
    class="ghost"
    aria-label={label}
    data-tip={label}
    data-tip-keys={keys}
    disabled={not can_run(order)}
    on.click={run(order)}
  >
    children()
    <span class="label">{label}</span>
  </button>
}
