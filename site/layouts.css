/* Where the parts of the page go. Every query on the window's size or shape is in this file.

   There are two layouts, and each has variations, which can add up.

   Side by side, in a window that's wider than it's tall, and at least 35.5rem wide:
   - under 40rem wide or 17rem tall, the margins are thin
   - under 40rem wide, the news has two lines
   - up to 48rem wide or 30rem tall, the result covers the notebook as well as the desk
   - up to 30rem tall, the result has its lineup beside its words

   Stacked, with the notebook below the desk, in any other window:
   - upright, the desk is turned upright too
   - under 35.5rem wide, the result has thin margins
   - under 35.5rem wide and 22rem tall, the masthead and the news are lower

   35.5rem is 568 pixels, the narrowest phone on its side. A query can't read a variable, so it's
   written out in three of them. README.md and test/windows.py give it in pixels.

   A view's own style sheet comes after this one, so a rule here begins with `main` to outrank it. */

main {
  /* The desk is promised 200 pixels for its 640 mm. These are camera.stet's pictures, of 760 by
     540 mm or 740 tall if it's upright, at a scale that gives it 202. */
  --least-picture-width: 240px;
  --least-picture-height: 170px;
  --least-upright-picture-height: 234px;

  /* The lineup is promised 160 pixels, and this has two to spare. Its picture is 280 by 186, which
     gives the width. */
  --least-lineup-height: 162px;
  --least-lineup-width: 244px;

  /* controls.css gives the controls this height, and the stacked layout leaves room for it. */
  --controls-height: 12.5rem;
  --news-height: 3.5rem;

  display: grid;
  min-height: 100dvh;
  overflow: clip;
}

/* Side by side. */
@media (orientation: landscape) and (width >= 35.5rem) {
  main {
    --edge: 0.75rem;
    grid-template:
      "news  masthead" auto
      "stage notebook" minmax(var(--least-picture-height), 1fr)
      / minmax(var(--least-picture-width), 1fr) minmax(0, 21rem);
    column-gap: var(--edge);
    padding: var(--edge) calc(var(--edge) + 0.5rem) var(--edge) 0.5rem;
  }

  main .notebook { max-height: calc(100dvh - var(--news-height) - 2 * var(--edge)) }

  /* Across, the least picture, the notebook and full margins take 38.5rem, and a scroll bar takes
     one more. Down, the least picture, the news and full margins take up to 16.5rem. */
  @media (width < 40rem), (height < 17rem) {
    main { --edge: 0.25rem }
  }

  /* Over a picture that's near its least width, the news goes below the headline. */
  @media (width < 40rem) {
    main { --news-height: 4.375rem }
    main .news { text-align: center }
  }

  /* At 48rem, a result that's beside the notebook is down to 23rem, which is little more than its
     two buttons need in a row. */
  @media (width <= 48rem), (height <= 30rem) {
    main .photo {
      grid-column: 1 / -1;
      place-self: stretch;
      place-content: center;
      width: auto;
    }
  }

  /* 30rem is the least lineup's 10rem, and the 20rem that class_photo.css leaves above and below
     it. With the words and buttons beside it, it has to leave room only for the news and margins. */
  @media (height <= 30rem) {
    main .photo {
      display: grid;
      grid-template-columns: minmax(var(--least-lineup-width), 1fr) minmax(13rem, 1fr);
      padding-block: 0.6rem;
    }

    main .photo > h2 { justify-self: center }

    main .photo > svg {
      --room-around-lineup: 6.5rem;
      grid-area: 1 / 1 / 5;
    }
  }
}

/* Stacked. The picture is as tall as it can be with the controls on the screen below it, but no
   taller than the window's width calls for. That's 540 / 760 of the width, or upright 740 / 510. */
@media (orientation: portrait), (width < 35.5rem) {
  main {
    --above-controls: calc(100svh - var(--controls-height));
    --stage-height: clamp(var(--least-picture-height), var(--above-controls), 71vw);
    grid-template:
      "masthead"
      "news"
      "stage" minmax(var(--stage-height), max-content)
      "notebook"
      / minmax(0, 1fr);
    padding: 0.5rem 0;
  }

  main .masthead { padding: 0 0.75rem }

  main .notebook {
    grid-template-columns: repeat(auto-fit, minmax(min(16rem, 100%), 1fr));
    margin: 0 0.75rem;
  }

  main .controls { grid-column: 1 / -1 }

  /* camera.stet turns the desk by the same query. */
  @media (orientation: portrait) {
    main {
      --stage-height: clamp(var(--least-upright-picture-height), var(--above-controls), 145vw);
    }
  }

  @media (width < 35.5rem) {
    main .photo {
      width: calc(100% - 1rem);
      padding-inline: 1.75rem 0.75rem;
    }

    /* Below about 22rem, the full masthead and news could push the desk off the first screen. */
    @media (height < 22rem) {
      main {
        --news-height: 2.75rem;
        padding-top: 0.125rem;
      }

      main .masthead { --control-height: 2.25rem }
      main .masthead h1 { font-size: 1.1rem }
    }
  }
}
