# Notes

## Open questions about the spec
- **Which site, and what is its API?** The spec names none, so README.md defines a small one. A real site's would go in src/site.stet.
- **What is the site's request limit?** The spec gives no number, and a guess could exceed it, so `--limit` and `--per` are required.
- **How late can the site act on a request that it never answered?** The syncer assumes a minute. A create that lands later than that could leave a listing that the syncer doesn't know of, even for an animal on hold, and so could one that's answered with a 202 and queued for longer.
- **What acknowledges a create whose reply was lost?** The site's answer to a lookup does. Sending the create again would be wrong if the animal has since been put on hold.
- **Are fostered animals up for adoption?** They are listed, and marked as in foster. One that's fostered and on hold has to have the status `hold`.
- **Should a mistake in one row hold up withdrawals?** It does: while a row is bad or a photo is missing, an animal that's been put on hold stays listed. The run could send the withdrawals and then stop.
- **Should a run ask before it withdraws many animals?** It doesn't, so a sheet that has lost its later rows, or all of them, withdraws those animals. It could need a flag when rows have gone.
- **Should animals that the site keeps failing on go last?** They keep their place each evening, so enough of them can use up the allowance or `--max-wait`, and the rest are never sent. The report names them.
- **What if a lookup's reply can't be read, as when a field is null?** The animal stays in doubt and is reported, and isn't withdrawn even on hold. Any 200 could count as the acknowledgment, but then so would a Wi-Fi sign-in page.
- **Is any delay too long to obey?** Up to 100 years is obeyed, so a site's slip can stop all sending until `paused_until` is edited in sync/state.json. It could be capped at a day.
- **How long should a run wait after a crash?** It waits a minute, which is too short if the lost reply was a longer throttle. A whole `--per` would be safer, and could cost an evening.

## Rules that must always hold
1. An animal on hold is never sent to the site as available.
2. A withdrawal is never sent before the site has acknowledged the create that it cancels.
3. The site never gets more requests in any window than it allows, even from runs that follow each other.
4. After a throttle, nothing is sent until its delay has passed, even by the next run.
5. Only what has changed is sent: a snapshot's diff against itself is empty, and applying a diff to the old snapshot gives the new one.
6. No change is lost. Whatever fails, it's either on the site or left for the next run.
7. An animal that's up for adoption is never withdrawn, and what's sent for it is from its own row.

## Other rules
- Animals that can't be adopted go first, with those that need a lookup last among them. Then come the other lookups, new listings and edits, each in order of id. A change that a lookup calls for follows it at once.
- A bad row, a repeated id or a listed animal's missing photo stops the run before anything is sent. An id is repeated even if it differs in case, in spaces at its ends or in invisible characters.
- The sheet is UTF-8 and needs all nine columns, in any order. Headings and statuses may be in any case, and no heading may be repeated.
- An animal has at most one photo. It's swapped when the file's bytes change, whatever its name.
- If the sheet is edited during a run, or a photo that's yet to be sent is, the run stops before it sends anything out of date.
- After a 5xx, a 202, a lost reply or a crash during a request, all sending waits a minute, and then the listing is looked up. After three such requests, the animal is left for the next run.
- A change that the site refuses is reported with the site's reason, and tried again in the next run. A 401, a moved address or a failure to connect stops the run.
- A throttle with no delay pauses for one `--per`, and so does a 429 that's cut off by Ctrl-C or during its headers. Any throttle pauses for at least a second. If the syncer dies or the disk fails before a throttle is saved, the next run only waits its minute.
- Requests are counted for a tenth longer than `--per`, up to a second, as a margin. Their times are kept for a year, so a run counts the earlier runs' requests whatever limit those were given.
- A listing that's removed on the site itself comes back at the animal's next edit. Other changes made on the site aren't noticed.
- An id that isn't safe in a URL, such as `2027/14`, goes to the site as `~~` and its bytes in hex.
- A folder that has listings refuses any other LISTING_URL. If the site moves, edit `site_url` in sync/state.json.
- A second run on the same folder is refused while the first is going, and so is a damaged state file.
