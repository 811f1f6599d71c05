import widgets/tooltips { Tooltips }
import ./game
import ./keys
import ./map/market_map { MarketMap }
import ./panels/advice { Advice }
import ./panels/results { Results }
import ./panels/seafront { Seafront }
import ./panels/timeline { Timeline }
import ./panels/toolbar { Toolbar }

view Page() {
  <main on.keydown={keys.press(event)}>
    <header>
      <h1>"Lights for the " <em>"Night Market"</em></h1>
    </header>
    <div class="board">
      <div class="scene">
        <Seafront tick={game.tick}/>
        <Timeline/>
        <MarketMap/>
        <Advice/>
      </div>
      <Toolbar/>
    </div>
    <hgroup>
      <h2>{game.tonight.title}</h2>
      <p>{game.tonight.story}</p>
    </hgroup>
    if game.phase == :over { <Results/> }
    <Tooltips/>
  </main>
}
