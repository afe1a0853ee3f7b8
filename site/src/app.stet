// A planner for a season of markdowns on one shipment of headphones.
must be proved

import icons { Icon }
import widgets/shortcuts { Command }
import widgets/toasts
import widgets/tooltips
import ./advice_panel { AdvicePanel }
import ./demand_chart { DemandChart }
import ./guide { Guide }
import ./ledger_panel { LedgerPanel }
import ./opening { OpeningQuestion }
import ./pace_panel { PacePanel }
import ./planner
import ./price_chart { PriceChart }
import ./sales_panel { SalesPanel }
import ./stock_chart { StockChart }
import ./summary { Summary }
import ./terms_panel { TermsPanel }
import ./toolbar { Toolbar }
import ./traffic_chart { TrafficChart }
import ./waiting_panel { WaitingPanel }

type Shortcut = undo | redo | cancel

view Page() {
  var listener = shortcuts.Listener()
  live commands = [
    Command { id: Shortcut.undo, label: "Undo", keys: "mod+z" },
    Command { id: Shortcut.redo, label: "Redo", keys: "mod+shift+z" },
    Command { id: Shortcut.cancel, label: "Cancel a drag", keys: "escape" },
  ]

  <main
    on.keydown={
      // A field that has typing to take back keeps these keys, so any that get here are ours.
      key = KeyEvent { ..event, in_text_field: false }
      shortcut = @listener.press(key, @commands) else return
      match shortcut {
        :undo => planner.undo_change()
        :redo => planner.redo_change()
        :cancel => planner.cancel()
      }
    }
  >
    <header class="masthead">
      <Icon name={icons.headphones}/>
      <hgroup>
        <h1>"Holiday Markdown Staircase"</h1>
        <p>"One shipment of headphones, eight weeks to New Year. When do you cut the price?"</p>
      </hgroup>
      <Toolbar/>
    </header>
    <div class="board">
      <Summary/>
      <div class="panels">
        <PriceChart/>
        <DemandChart/>
        <StockChart/>
        <AdvicePanel/>
        <TrafficChart/>
        <WaitingPanel/>
        <SalesPanel/>
        <PacePanel/>
        <LedgerPanel/>
        <TermsPanel/>
      </div>
    </div>
    <Guide/>
    <OpeningQuestion/>
    <toasts.ToastList/>
    <tooltips.Tooltips/>
  </main>
}
