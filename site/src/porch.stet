// What a visitor sees beside the forms that sign them in.
import ../../share/crops { Crop }
import ./crop_art { CropArt }
import ./layout { Brand }

pub view Porch(children: view()) {
  <div class="porch">
    <header>
      <Brand/>
      <p class="motto">"We stopped selling them."<br/>"You kept them growing."</p>
      <p>
        "Pass on your spare packets of discontinued varieties, and ask for the ones that you miss. "
        "The scarcer a variety gets, the more its packets are saved for people who return seed."
      </p>
      <div class="fan">
        for crop in [Crop.tomato, Crop.pea, Crop.root, Crop.squash, Crop.flower] {
          <CropArt crop={crop} class="front"/>
        }
      </div>
    </header>
    <main class="stack">children()</main>
  </div>
}
