{"records":[{"key":{"kind":"order","parts":[{"number":7}]},"content":{"value":"first","references":{}},"creation":"accepted","has_changes":false,"revision":1},{"key":{"kind":"order","parts":[{"placeholder":{"kind":"order","serial":2}}]},"content":{"value":"second","references":{}},"creation":"rejected","has_changes":true,"revision":2},{"key":{"kind":"line","parts":[{"placeholder":{"kind":"order","serial":2}},{"text":"tea"}]},"content":{"value":"line","references":{"order":{"kind":"order","parts":[{"placeholder":{"kind":"order","serial":2}}]}}},"creation":"unsent","has_changes":true,"revision":3}],"confirmed":[[{"kind":"order","serial":1},{"kind":"order","parts":[{"number":7}]}]],"last_serial":2,"last_revision":3}
