import widgets/tabs
import widgets/tooltips { Tooltips }
import ./game
import ./keys
import ./map/market_map { MarketMap }
import ./panels/advice { Advice }
import ./panels/help { Help }
import ./panels/ledger { Ledger }
import ./panels/results { Goals, Results }
import ./panels/seafront { Seafront }
import ./panels/timeline { Timeline }
import ./panels/toolbar { Toolbar }
import ./panels/week_tabs { WeekTabs }
import ./progress

view Page() {
  <main on.keydown={keys.press(event)}>
    <header>
      <h1>"Lights for the " <em>"Night Market"</em></h1>
      <WeekTabs/>
    </header>
    <tabs.Panel id="nights" class="board">
      <div class="scene">
        <Seafront tick={game.tick}/>
        <Timeline/>
        <MarketMap/>
      </div>
      <div class="dock">
        <Advice/>
        <Toolbar/>
      </div>
    </tabs.Panel>
    <hgroup>
      <h2>{game.tonight.title}</h2>
      <p>{game.tonight.story}</p>
    </hgroup>
    <aside>
      <Goals score={progress.best(game.day)}/>
      if progress.best(game.day) is some(best) {
        <p id="best">"Your best is {best.meals} meals with {best.meters} m of cable."</p>
      }
      <Ledger/>
      <Help/>
    </aside>
    if game.phase == :over { <Results/> }
    <Tooltips/>
  </main>
}
