// The screens where a seeker writes a poster.
import editing { Draft }
import router
import ../../share/details { Category, Details }
import ../../src/posters
import ./layout { Field, Shell }

view NewPoster() at "/new" in Shell {
  var draft = Draft<Details>.blank()

  <title>"Put up a poster"</title>
  <main class="flow narrow">
    <hgroup><h1>"Put up a poster"</h1><p>"You can add a photo once it's up."</p></hgroup>
    <form
      class="card"
      edits={edit @draft}
      key={1}
      on.submit={
        id = await Server.posters.post(form)
        form.reset()
        router.push("/posters/{id}")
      }
    >
      <PosterFields draft={edit @draft}/>
      <footer><button class="primary">"Put it up"</button></footer>
    </form>
  </main>
}

view EditPoster(id: Text) at "/posters/{id}/edit" in Shell {
  live details = await Server.posters.details_to_edit(id)
  var draft = Draft.of(@details)

  <title>"Edit your poster"</title>
  <main class="flow narrow">
    <h1>"Edit your poster"</h1>
    <form
      class="card"
      edits={edit @draft}
      key={id}
      on.submit={
        await Server.posters.update(id, form)
        router.push("/posters/{id}")
      }
    >
      <PosterFields draft={edit @draft}/>
      <footer>
        <button class="primary">"Save"</button>
        <button type="button" on.click={router.push("/posters/{id}")}>"Cancel"</button>
      </footer>
    </form>
  </main>
}

view PosterFields(edit draft: Draft<Details>) {
  <Field
    label="What are you looking for?"
    value={edit @draft.title}
    placeholder="Green glass shade for a 1970s desk lamp"
    required
  />
  <div>
    <label>
      "How would someone know it?"
      <textarea
        value={edit @draft.description}
        placeholder="Its size, its maker, any markings, and where you've already looked"
      ></textarea>
    </label>
  </div>
  <div class="pair">
    <label>
      "Category"
      <select value={edit @draft.category}>
        for category in Category.all {
          <option value={category.name}>{category.label}</option>
        }
      </select>
    </label>
    <Field
      label="Where can you buy it?"
      value={edit @draft.area}
      placeholder="Near Tulsa, or online"
    />
  </div>
  <div>
    <label>
      "Reward"
      <span class="input amount">
        <span>"$"</span>
        <input aria-label="Reward" inputmode="decimal" value={edit @draft.reward} required/>
      </span>
      <small>
        "You pay only if a tip works. Once there are tips, you can raise it but not lower it."
      </small>
    </label>
  </div>
}
