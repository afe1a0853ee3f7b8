// A planner for a season of markdowns on one shipment of headphones.
import icons { Icon }
import ./price_chart { PriceChart }
import ./stock_chart { StockChart }
import ./summary { Summary }

view Page() {
  <main>
    <header class="masthead">
      <Icon name={icons.headphones}/>
      <hgroup>
        <h1>"Holiday Markdown Staircase"</h1>
        <p>"One shipment of headphones, eight weeks to New Year. When do you cut the price?"</p>
      </hgroup>
    </header>
    <div class="board">
      <Summary/>
      <div class="panels">
        <PriceChart/>
        <StockChart/>
      </div>
    </div>
  </main>
}
